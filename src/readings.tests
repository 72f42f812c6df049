// Which readings count, once volunteers have been sent to more than one grave.
import tasks
import test_tabs { css, role }
import server/scenarios { kill, start, wait }
import ../share/destination { Destination }
import ../share/finding { Finding }
import ../share/fit { Fit }
import ./desk
import ./helpers {
  answer, as_seen, brief_with, carving, errand, expect_unsupported, grave_to_visit, joined, listed,
  play, read_stone, request_visit, signed_in, surnames_shown, volunteer,
}
import ./inquiries
import ./visits

test "a surname at one grave and a year at another don't make a match" with scenarios, test_tabs {
  play(() => {
    (number, editor) = (grave_to_visit(joined("ann")), signed_in("admin"))
    read_stone(volunteer("bo"), number, "NOWAK", died: "????")
    tab = editor.open_tab("/desk/{number}")
    tab.click(role(:tab, "Ask for another visit"))
    tab.type("Section, row and grave", "Section 9")
    tab.click(role(:radio, "A different grave"))
    tab.click(role(:button, "Ask for another visit"))
    read_stone(volunteer("cy"), number, "?????", died: "1912")

    tab.reload()
    expect tab.texts(css("#verdict h2")) == ["The reading could be this name"]
    expect tab.texts(css("figcaption")) == ["From 1 reading"]
    expect_unsupported(editor, number, :confirmed)
  })
}

test "the same two readings match if the second visit was to the same stone" with scenarios {
  (destination, expected) = each(
    (Destination.different_grave, (some(Fit.possible), 1)),
    (Destination.same_stone, (some(Fit.matches), 2)),
  )

  play(() => {
    (number, editor) = (grave_to_visit(joined("ann")), signed_in("admin"))
    read_stone(volunteer("bo"), number, "NOWAK", died: "????")
    request_visit(editor, number, plot: "Section 9", destination: destination)
    read_stone(volunteer("cy"), number, "?????", died: "1912")
    expect listed(editor, number) == expected
  })
}

test "the right grave is confirmed after a visit to the wrong one" with scenarios, test_tabs {
  play(() => {
    (ann, bo, editor) = (joined("ann"), volunteer("bo"), signed_in("admin"))
    number = grave_to_visit(ann)
    read_stone(bo, number, "ZIELIŃSKI", died: "1955")
    request_visit(editor, number, plot: "Section 9", destination: :different_grave)
    expect surnames_shown(bo, number).is_empty()
    read_stone(bo, number, "NOW??", died: "1912")
    read_stone(volunteer("cy"), number, "??WAK", died: "1912")

    expect listed(editor, number) == (some(:matches), 2)
    (office, field) = (editor.open_tab("/desk/{number}"), bo.open_tab("/graves/{number}"))
    expect office.texts(css("#verdict h2")) == ["The reading matches in full"]
    expect office.count(css("#places")) == 0
    expect office.texts(css("[aria-label='Set aside'] li"))
      == ["bo Visit 1 · Mar 1, 2027 Surname: ZIELIŃSKI Year of death: 1955"]
    expect office.texts(css(".surname .reading")) == ["bo N O W ? ?", "cy ? ? W A K"]
    expect field.texts(css(".surname .reading")) == ["You N O W ? ?", "cy ? ? W A K"]

    kill()
    start([])
    answer(editor, number, :confirmed)
    family = ann.open_tab("/inquiries/{number}")
    for tab in [office, field, copy family] {
      expect tab.texts(css(".carving")) == ["N O W A K", "1 9 1 2"]
      expect tab.texts(css("figcaption")) == ["From 2 readings"]
    }

    expect family.texts(css("#set-aside")) == ["1 reading was set aside as being of another grave."]
    expect ann.send(Server.inquiries.one(number)).outcome?.stone
      == stone.combine([carving("NOWAK", died: "1912")])
  })
}

test "correcting the choice brings the earlier readings back" with scenarios, test_tabs {
  play(() => {
    (ann, editor) = (joined("ann"), signed_in("admin"))
    number = grave_to_visit(ann)
    read_stone(volunteer("bo"), number, "ZIELIŃSKI", died: "1955")
    request_visit(editor, number, plot: "Section 9", destination: :different_grave)
    tab = editor.open_tab("/desk/{number}")
    expect tab.is_visible("No reading has been saved since the change of grave.")
    tab.click(role(:tab, "Answer the family"))
    expect tab.texts(css("[name=finding] b")) == ["Couldn't be read"]
    expect listed(editor, number) == (none, 0)
    for finding in [Finding.confirmed, Finding.possible, Finding.different] {
      expect_unsupported(editor, number, finding)
    }

    tab.click(role(:tab, "Correct the directions"))
    tab.click(role(:radio, "The same stone"))
    tab.click(role(:button, "Correct the directions"))
    expect tab.texts(css("#verdict h2")) == ["The reading doesn't fit"]
    expect not tab.is_visible("Set aside")
    answer(editor, number, :different)
    expect ann.open_tab("/inquiries/{number}").count(css("#set-aside")) == 0
  })
}

test "a visit to the same stone keeps a disagreement, and what was set aside stays so"
    with scenarios, test_tabs {
  play(() => {
    (number, bo, editor) = (grave_to_visit(joined("ann")), volunteer("bo"), signed_in("admin"))
    read_stone(bo, number, "ZIELIŃSKI", died: "1955")
    request_visit(editor, number, plot: "Section 9", destination: :different_grave)
    read_stone(bo, number, "NOWAK", died: "1912")
    read_stone(volunteer("cy"), number, "NOWAX", died: "1912")
    request_visit(editor, number, plot: "Section 9", destination: :same_stone)
    read_stone(bo, number, "NOWAK", died: "1912")

    expect listed(editor, number) == (some(:possible), 3)
    expect editor.open_tab("/desk/{number}").texts(css(".carving")) == ["N O W A K / X", "1 9 1 2"]
    for finding in [Finding.confirmed, Finding.different] {
      expect_unsupported(editor, number, finding)
    }

    answer(editor, number, :possible)
  })
}

test "a second look is at the same grave, even among the readings that were set aside"
    with scenarios {
  play(() => {
    (number, bo, editor) = (grave_to_visit(joined("ann")), volunteer("bo"), signed_in("admin"))
    read_stone(bo, number, "NOW??")
    later: List<Destination> = [:same_stone, :different_grave, :different_grave, :same_stone]
    for destination in later {
      request_visit(editor, number, destination: destination)
      read_stone(bo, number, "NOW??")
    }

    case = editor.send(Server.desk.one(number))
    expect case.set_aside.map(it => (it.visit, it.is_second_look))
      == [(1, false), (2, true), (3, false)]
    expect case.readings.map(it => (it.visit, it.is_second_look)) == [(4, false), (5, true)]
  })
}

test "an inquiry that closes before the new grave is read shows nobody the old stone"
    with scenarios, test_tabs {
  play(() => {
    (ann, bo, editor) = (joined("ann"), volunteer("bo"), signed_in("admin"))
    number = grave_to_visit(ann)
    for reader in [copy bo, volunteer("cy")] { read_stone(reader, number, "ZIELIŃSKI") }
    request_visit(editor, number, plot: "Section 9", destination: :different_grave)
    answer(editor, number, :unreadable)

    (family, field) = (ann.open_tab("/inquiries/{number}"), bo.open_tab("/graves/{number}"))
    expect family.is_visible("2 readings were set aside as being of another grave.")
    expect field.is_visible("What you read was set aside, as being of another grave.")
    for tab in [family, field, editor.open_tab("/desk/{number}")] {
      expect tab.count(css(".headstone")) == 0
    }
  })
}

test "a corrected choice races the visit's first reading, and is never saved after it"
    with scenarios {
  play(() => {
    (number, bo, editor) = (grave_to_visit(joined("ann")), volunteer("bo"), signed_in("admin"))
    read_stone(bo, number, "NOWAX")
    request_visit(editor, number)
    correcting =
      Server.desk.send_volunteers(as_seen(editor, number), brief_with(""), :different_grave)
    saving = Server.visits.save_reading(errand(bo, number), carving("NOWAK"), "")
    head_start = Duration.from_ms(each(0, 50))
    simulate(only: [], () => {
      replies = tasks.map_index(2, i => if i == 0 {
        wait(head_start)
        editor.post_call(correcting)
      } else {
        bo.post_call(saving)
      })

      case = editor.send(Server.desk.one(number))
      expect case.visits.size == 2 and replies[1].status() == 200
      expect case.readings.size == if replies[0].status() == 200 { 1 } else { 2 }
      expect case.visits[1].requested_at <= case.readings[case.readings.size - 1].at
    })
  })
}
