import server/scenarios { checkpoint, kill, last_as_reply, start, wait }
import ./helpers { answer, grave_to_visit, joined, play, signed_in }

test "the family is mailed a link to their answer, and nobody else is" with scenarios {
  play(() => {
    _ = grave_to_visit(joined("bo"))
    number = grave_to_visit(joined("ann"))
    since = checkpoint()
    answer(signed_in("admin"), number, :unreadable)
    wait(1m)
    sent = since.outgoing_calls("MAIL ann@example.com")
    expect sent.size == 1 and since.outgoing_calls("MAIL bo@example.com").is_empty()
    expect last_as_reply(sent).contains("https://app.example/inquiries/2")
  })
}

test "the mail still goes if the server is killed as the answer is saved" with scenarios {
  play(() => {
    number = grave_to_visit(joined("ann"))
    since = checkpoint()
    answer(signed_in("admin"), number, :unreadable)
    kill()
    start([])
    wait(1m)
    expect not since.outgoing_calls("MAIL ann@example.com").is_empty()
  })
}
