// What an editor may answer, and what the family is then told.
import test_tabs { css, role }
import server/scenarios { kill, start }
import ../share/lettering { NameLine, Surname, YearLine }
import ./desk
import ./helpers {
  answer, as_seen, asking_for, brief_with, expect_unsupported, grave_to_visit, invited, joined,
  listed, play, read_stone, request_visit, signed_in, stone_read_as, volunteer,
}
import ./inquiries
import ./queue
import ./visits

// ## What the family is told

test "an editor answers, and the family sees that with the stone" with scenarios, test_tabs {
  play(() => {
    ann = joined("ann")
    number = grave_to_visit(ann, surname: "Żak")
    read_stone(volunteer("bogdan"), number, "ŻA?", died: "1912")
    read_stone(volunteer("celina"), number, "Z??", died: "1???")
    family = ann.open_tab("/inquiries/{number}")
    expect family.texts(css("[aria-current=step] h2")) == ["Volunteers read the stone"]
    expect family.count(css(".carving")) == 0

    office = invited("ewa", :editor).0.open_tab("/desk/{number}")
    expect office.texts(css("[name=finding] b")) == ["Possible", "Couldn't be read"]
    office.click(role(:radio, "Possible"))
    office.type("Message to the family", "The last letter has flaked off.")
    office.click("Send answer")
    office.click("Send")
    expect office.has_text(css("#answer"), "The last letter has flaked off.")
    expect not office.is_visible("Send answer")

    family.reload()
    expect family.texts(css("#answer > *")) == [
      "Possible",
      "This could be the person, but the stone leaves it open.",
      "The last letter has flaked off.",
      "ewa, Mar 1, 2027",
    ]
    expect family.texts(css(".carving")) == ["Ż / Z A ?", "1 9 1 2"]
    expect family.texts(css("figcaption")) == ["From 2 readings"]
    expect not family.received_text().contains("bogdan")
    family.click("My inquiries")
    expect family.texts(css(".tiles .badge")) == ["Possible"]
    office.visit("/desk?pile=closed")
    expect office.texts(css("tbody .status")) == ["Answered: Possible"]
  })
}

test "the editor sees which spelling and year the stone has, and the family is told them"
    with scenarios, test_tabs {
  (asking, surname, died) = each(
    (asking_for("Nowak", 1912, other_spellings: ["Nowakowa"], give_or_take: 2), "NOWAKOWA", "1914"),
    (asking_for("Schak", 1912, other_spellings: ["Żak", "Zak"]), "ZAK", "1912"),
  )

  told = "The stone has {surname} and {died}."
  play(() => {
    ann = joined("ann")
    number = stone_read_as(ann, asking, [(surname, died)])
    office = signed_in("admin").open_tab("/desk/{number}")
    expect office.texts(css("[name=finding] label"))[0] == "Confirmed {told}"
    office.click(role(:radio, "Confirmed"))
    office.click("Send answer")
    expect office.has_text(css("dialog"), told)
    office.click("Send")
    for tab in [office, ann.open_tab("/inquiries/{number}")] {
      expect tab.texts(css("#answer h2")) == [told]
    }
  })
}

// ## Which answers the readings allow

test "a stone is confirmed only once every character is settled" with scenarios {
  play(() => {
    (ann, editor) = (joined("ann"), signed_in("admin"))
    number = grave_to_visit(ann)
    for (name, surname, died) in [("bo", "NOW??", "19??"), ("cy", "??WAK", "???2")] {
      read_stone(volunteer(name), number, NameLine(surname), died: YearLine(died))
      expect editor.send(Server.desk.answer(as_seen(editor, number), :confirmed, "")) fails e
        and e.kind is :invalid
    }

    read_stone(volunteer("di"), number, "", died: "??1?")
    expect answer(editor, number, :different) fails _
    answer(editor, number, :confirmed)
    expect ann.send(Server.inquiries.one(number)).outcome?.answer.finding is some(:confirmed)
  })
}

test "an editor needn't confirm a match from two places that were said to be one stone"
    with scenarios, test_tabs {
  play(() => {
    (ann, editor) = (joined("ann"), signed_in("admin"))
    number = grave_to_visit(ann)
    read_stone(volunteer("bo"), number, "NOWAK", died: "????")
    request_visit(editor, number, plot: "Section 9", directions: "The plots were renumbered.")
    tab = editor.open_tab("/desk/{number}")
    expect tab.count(css("#places")) == 0
    read_stone(volunteer("cy"), number, "?????", died: "1912")

    tab.reload()
    expect tab.has_text(css("#places"), "The place was changed between visits.")
    expect tab.texts(css("[name=finding] b")) == ["Confirmed", "Possible"]
    answer(editor, number, :possible)
    sent = ann.send(Server.inquiries.one(number)).outcome?.answer
    expect sent?.finding is some(:possible) and sent?.named is none
  })
}

test "a family is only told that it isn't a match if the reading doesn't fit"
    with scenarios, test_tabs {
  play(() => {
    (ann, bo, editor) = (joined("ann"), volunteer("bo"), signed_in("admin"))
    (worn, other) = (grave_to_visit(ann), grave_to_visit(ann))
    read_stone(bo, worn, "NOWA?", died: "1912")
    read_stone(bo, other, "NOWA?", died: "1913")
    expect_unsupported(editor, worn, :different)
    tab = editor.open_tab("/desk/{worn}")
    expect tab.texts(css("[name=finding] b")) == ["Possible", "Couldn't be read"]

    tab.visit("/desk/{other}")
    expect tab.texts(css("[name=finding] b")) == ["Possible", "Not a match", "Couldn't be read"]
    answer(editor, other, :different)
    expect ann.send(Server.inquiries.one(other)).outcome?.answer.finding is some(:different)
  })
}

test "a stone is confirmed, however its hyphen or apostrophe was typed" with scenarios {
  (hoped, first, second) = each(
    ("Nowak-Kowalska", "NOWAK - KOWALSKA", "NOWAK-KOWALSK?"),
    ("Nowak - Kowalska", "NOWAK - KOWALSKA", "NOWAK-KOWALSK?"),
    ("Лук'яненко", "ЛУК\u{2bc}ЯНЕНКО", ""),
  )

  play(() => {
    (number, editor) = (grave_to_visit(joined("ann"), surname: Surname(hoped)), signed_in("admin"))
    read_stone(volunteer("bo"), number, NameLine(first), died: "1912")
    if not second.is_empty() {
      read_stone(volunteer("cy"), number, NameLine(second), died: "1912")
    }

    expect_unsupported(editor, number, :different)
    answer(editor, number, :confirmed)
  })
}

test "with no readings, an editor can only say that it couldn't be read" with scenarios {
  play(() => {
    editor = signed_in("admin")
    number = joined("ann").send(Server.inquiries.ask(asking_for("Nowak", 1912)))
    for finding in [Finding.confirmed, Finding.possible, Finding.different] {
      expect answer(editor, number, finding) fails _
    }

    answer(editor, number, :unreadable)
  })
}

test "a remark alone counts as a reading, and leaves only one answer" with scenarios, test_tabs {
  play(() => {
    (number, editor) = (grave_to_visit(joined("ann")), signed_in("admin"))
    office = editor.open_tab("/desk/{number}")
    expect office.texts(role(:tab)) == ["Answer the family", "Correct the directions"]
    field = volunteer("bo").open_tab("/graves/{number}")
    field.type("Remarks", "The stone has fallen.")
    field.click("Save my reading")
    expect field.count(css("dialog")) == 0 and field.has_text(css("main"), "Your reading is saved")

    office.reload()
    expect office.texts(css("#verdict h2")) == ["Nothing could be made out"]
    expect listed(editor, number).1 == 1
    expect office.texts(css("[name=finding] b")) == ["Couldn't be read"]
    expect office.texts(role(:tab)) == ["Answer the family", "Ask for another visit"]
  })
}

test "another spelling and a nearby year are confirmed, but not a year outside the range"
    with scenarios {
  play(() => {
    ann = joined("ann")
    asking = asking_for("Nowak", 1912, other_spellings: ["Nowakowa"], give_or_take: 2)
    inside = stone_read_as(ann, asking, [("NOW???WA", "19?4"), ("???AKO??", "1?14")])
    outside = stone_read_as(ann, asking, [("NOW???WA", "1915"), ("???AKO??", "1915")])
    kill()
    start([])

    editor = signed_in("admin")
    expect listed(editor, inside).0 == :matches and listed(editor, outside).0 == :ruled_out
    expect_unsupported(editor, inside, :different)
    answer(editor, inside, :confirmed)
    expect_unsupported(editor, outside, :confirmed)
    answer(editor, outside, :different)
  })
}

test "a stone that could be either of two spellings or years gets neither a yes nor a no"
    with scenarios {
  play(() => {
    (ann, editor) = (joined("ann"), signed_in("admin"))
    majer = asking_for("Majer", 1910, other_spellings: ["Meyer"], give_or_take: 2)
    nowak = asking_for("Nowak", 1915, other_spellings: ["Nowakowa"], give_or_take: 5)
    for number in [
      stone_read_as(ann, majer, [("MAJER", "1910"), ("MEYER", "1910")]),
      stone_read_as(ann, majer, [("MAJER", "1909"), ("MAJER", "1910")]),
      stone_read_as(ann, nowak, [("NOWAK", "1915"), ("NOWAKOWA", "1915")]),
      stone_read_as(ann, nowak, [("NOWAK", "191?")]),
    ] {
      expect listed(editor, number).0 == :possible
      expect_unsupported(editor, number, :confirmed)
      expect_unsupported(editor, number, :different)
    }
  })
}

// ## Who may answer, and when

test "an answer is final" with scenarios {
  play(() => {
    (ann, bo, editor) = (joined("ann"), volunteer("bo"), signed_in("admin"))
    number = grave_to_visit(ann)
    answer(editor, number, :unreadable)
    expect answer(editor, number, :unreadable) fails e and "{e}".contains("already been answered")
    expect request_visit(editor, number) fails e and "{e}".contains("already been answered")
    expect ann.send(Server.inquiries.withdraw(number)) fails e
      and e.message == "This inquiry has already been answered."
    expect bo.send(Server.visits.list()).to_read.is_empty()
  })
}

test "neither the family nor a volunteer can use the desk" with scenarios {
  play(() => {
    (ann, bo) = (joined("ann"), volunteer("bo"))
    number = grave_to_visit(ann)
    seen = as_seen(signed_in("admin"), number)
    for other in [ann, bo] {
      expect other.send(Server.queue.list(:out)) fails e and e.kind is :forbidden
      expect other.send(Server.desk.one(number)) fails e and e.kind is :forbidden
      expect other.send(Server.desk.answer(seen, :unreadable, "")) fails e and e.kind is :forbidden
      expect other.send(Server.desk.send_volunteers(seen, brief_with(""), :same_stone)) fails e
        and e.kind is :forbidden
    }
  })
}
