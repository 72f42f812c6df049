// The whole desk: one inquiry from end to end, people who act at the same time, and things that
// fail.
import tasks
import test_tabs { css, open_tab, role }
import server/scenarios { kill, start, wait }
import ./desk
import ./helpers {
  as_seen, asking_for, carving, errand, grave_to_visit, invited, join_by_form, joined, play,
  read_stone, request_visit, signed_in, surnames_shown, tarnow, volunteer,
}
import ./inquiries
import ./visits

// README.md takes a newcomer through these steps, so change the two together.
test "an inquiry goes from asking to the answer" with scenarios, test_tabs {
  play(() => {
    family = open_tab("/", browser: "ann")
    join_by_form(family, "Ann")
    family.click("Ask about a grave")
    family.type("Surname", "Wiśniewska")
    family.type("Year", "1912")
    family.type("Cemetery and town", tarnow)
    family.click("Send inquiry")

    (bo, cy, office) = (volunteer("bo"), volunteer("cy"), signed_in("admin").open_tab("/"))
    office.click("Wiśniewska, died 1912")
    office.click(role(:button, "Send volunteers"))
    for (reader, surname, died, fit) in [
      (bo, "WI?NIE???A", "19?2", "Could fit"),
      (cy, "??ŚNIEWSK?", "1?12", "Matches"),
    ] {
      field = reader.open_tab("/")
      field.click(tarnow)
      field.type("Surname", surname)
      field.type("Year of death", died)
      field.click("Save my reading")
      field.click("Save")
      office.click("Desk")
      expect office.texts(css("tbody .badge")) == [fit]
    }

    office.click("Wiśniewska, died 1912")
    office.click(role(:radio, "Confirmed"))
    office.click("Send answer")
    office.click("Send")
    family.reload()
    expect family.texts(css("#answer h2")) == ["The stone has WIŚNIEWSKA and 1912."]
  })
}

// ## At the same time

test "of readings that are saved at once, each volunteer's is kept once" with scenarios {
  play(() => {
    number = grave_to_visit(joined("ann"))
    readers = ["bo", "cy", "di"].map(name => volunteer(name))
    saving = Server.visits.save_reading(errand(readers[0], number), carving("NOW??"), "")
    simulate(only: [], () => {
      replies = tasks.map_index(6, i => readers[i % 3].post_call(saving))
      expect replies.count(reply => reply.status() == 200) == 3
      shown = signed_in("admin").send(Server.desk.one(number)).readings
      expect shown.map(it => it.reader).sorted() == ["bo", "cy", "di"]
    })
  })
}

test "a confirmation races a reading that contradicts it, and only one is saved" with scenarios {
  play(() => {
    (number, editor, cy) = (grave_to_visit(joined("ann")), signed_in("admin"), volunteer("cy"))
    read_stone(volunteer("bo"), number, "NOWAK", died: "1912")
    confirming = Server.desk.answer(as_seen(editor, number), :confirmed, "")
    saving = Server.visits.save_reading(errand(cy, number), carving("NOWIK"), "")
    editor_goes = each(0, 1)
    simulate(only: [], () => {
      _ = tasks.map_index(2, i => if i == editor_goes {
        editor.post_call(confirming)
      } else {
        cy.post_call(saving)
      })

      case = editor.send(Server.desk.one(number))
      expect case.readings.size == if case.answer is none { 2 } else { 1 }
    })
  })
}

test "two editors answer as the family withdraws, and only one of them succeeds" with scenarios {
  play(() => {
    (ann, editors) = (joined("ann"), [signed_in("admin"), invited("ewa", :editor).0])
    number = grave_to_visit(ann)
    answering = Server.desk.answer(as_seen(editors[0], number), :unreadable, "")
    simulate(only: [], () => {
      replies = tasks.map_index(3, i => if i == 2 {
        ann.post_call(Server.inquiries.withdraw(number))
      } else {
        editors[i].post_call(answering)
      })

      expect replies.count(reply => reply.status() == 200) == 1
    })
  })
}

test "an editor who sees an inquiry as they're being demoted can't read its stone" with scenarios {
  play(() => {
    (ann, admin, (ewa, ewa_id)) = (joined("ann"), signed_in("admin"), invited("ewa", :editor))
    head_start = Duration.from_ms(each(0, 2, 5, 10, 50))
    simulate(only: [], () => {
      replies = tasks.map_index(2, i => if i == 0 {
        _ = ann.send(Server.inquiries.ask(asking_for("Nowak", 1912)))
        ewa.post_call(Server.desk.one(1))
      } else {
        wait(head_start)
        admin.post_call(Server.people.set_role(ewa_id, :volunteer))
      })

      expect replies[1].status() == 200
      request_visit(admin, 1)
      if replies[0].status() == 200 { expect ewa.send(Server.visits.list()).to_read.is_empty() }
    })
  })
}

test "of inquiries that are sent at once, only as many as the limit allows are saved"
    with scenarios {
  play(() => {
    (ann, asking) = (joined("ann"), Server.inquiries.ask(asking_for("Nowak", 1912)))
    for _ in 1..=48 { _ = ann.send(asking) }
    simulate(only: [], () => {
      replies = tasks.map_index(4, _ => ann.post_call(asking))
      expect replies.map(reply => reply.status()).sorted() == [200, 200, 400, 400]
    })
  })
}

// ## When something fails

test "a reading is saved once, whatever the network does" with scenarios, test_tabs {
  play(() => {
    (number, bo) = (grave_to_visit(joined("ann")), volunteer("bo"))
    tab = bo.open_tab("/graves/{number}")
    tab.type("Surname", "NOW??")
    tab.click("Save my reading")
    tab.set_network(each(:lost_request(1), :lost_reply(1), :repeat(5s)))
    tab.click("Save")
    wait(45s)
    expect surnames_shown(bo, number) == ["NOW??"]
    expect tab.has_text(css("main"), "Your reading is saved")
    expect not tab.has_text(css("body"), "already saved")
  })
}

test "with no signal at the cemetery, a reading stays in the form" with scenarios, test_tabs {
  play(() => {
    (number, bo) = (grave_to_visit(joined("ann")), volunteer("bo"))
    tab = bo.open_tab("/graves/{number}")
    tab.set_network(:offline)
    tab.type("Surname", "NOW??")
    tab.click("Save my reading")
    tab.click("Save")
    wait(1m)
    expect tab.has_text(css("body"), "can't be reached") and tab.value("Surname") == "NOW??"
    tab.set_network(:ok)
    tab.click("Save my reading")
    tab.click("Save")
    expect surnames_shown(bo, number) == ["NOW??"]
  })
}

test "a reading is saved once, even if the server crashes or its disk fails" with scenarios {
  set_time_limit(2m)
  play(() => {
    (number, bo) = (grave_to_visit(joined("ann")), volunteer("bo"))
    saving = Server.visits.save_reading(errand(bo, number), carving("ŻÓ??"), "")
    same_call = bo.with_header("idempotency-key", "first-reading")
    _ = simulate(() => same_call.post_call(saving))
    same_call.send(saving)
    kill()
    start([])
    expect surnames_shown(bo, number) == ["ŻÓ??"]
  })
}
