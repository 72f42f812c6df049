import test_tabs { css }
import server/scenarios { checkpoint, kill, last_as_reply, start, wait }
import ./helpers { answer, grave_to_visit, invited, joined, play, signed_in }
import ./people

test "the family is mailed a link to their answer, and nobody else is" with scenarios {
  play(() => {
    _ = grave_to_visit(joined("bo"))
    number = grave_to_visit(joined("ann"))
    since = checkpoint()
    answer(signed_in("admin"), number, :unreadable)
    wait(1m)
    sent = since.outgoing_calls("MAIL ann@example.com")
    expect sent.size == 1 and since.outgoing_calls("MAIL bo@example.com").is_empty()
    expect last_as_reply(sent).contains("https://app.example/inquiries/2")
  })
}

test "the mail still goes if the server is killed as the answer is saved" with scenarios {
  play(() => {
    number = grave_to_visit(joined("ann"))
    since = checkpoint()
    answer(signed_in("admin"), number, :unreadable)
    kill()
    start([])
    wait(1m)
    expect not since.outgoing_calls("MAIL ann@example.com").is_empty()
  })
}

test "a family that's answered while their account is disabled gets no mail, even later"
    with scenarios, test_tabs {
  play(() => {
    ((di, di_id), admin) = (invited("di"), signed_in("admin"))
    number = grave_to_visit(di)
    since = checkpoint()
    admin.send(Server.people.set_disabled(di_id, true))
    answer(admin, number, :unreadable)
    wait(1m)
    admin.send(Server.people.set_disabled(di_id, false))
    wait(1h)
    expect since.outgoing_calls("MAIL di@example.com").is_empty()
    expect signed_in("di").open_tab("/inquiries/{number}").texts(css("#answer .badge"))
      == ["Couldn't be read"]
  })
}
