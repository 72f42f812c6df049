// What an editor does and sees on one inquiry, up to the answer.
import calls { Edit }
import test_tabs { css, role }
import server/scenarios { wait }
import ../share/cemetery { CemeteryNote }
import ../share/lettering { Surname }
import ../share/request { Plot, Prose }
import ../share/typed_request { TypedRequest }
import ./cemeteries
import ./helpers {
  answer, as_seen, asking_for, brief_with, carving, errand, grave_to_visit, invited, joined, play,
  read_stone, request_visit, signed_in, stone_read_as, surnames_shown, tarnow, volunteer,
}
import ./inquiries
import ./visits

// ## Sending volunteers

test "an editor sends volunteers, once the name is out of the directions"
    with scenarios, test_tabs {
  play(() => {
    ann = joined("ann")
    _ = ann.send(Server.inquiries.ask(TypedRequest {
      ..asking_for("Nowak", 1912),
      plot: "Grób Nowaków",
    }))

    tab = invited("ewa", :editor).0.open_tab("/desk/1")
    tab.click(role(:button, "Send volunteers"))
    expect tab.texts(css(".field-error"))
      == ["“Nowaków” would tell volunteers what the family hopes to find. Put it another way."]

    tab.type("Section, row and grave", "Section 4")
    tab.type("Directions", "Under the lime tree")
    tab.click(role(:button, "Send volunteers"))
    expect tab.has_text(css("aside"), "Under the lime tree")
    expect ann.send(Server.inquiries.one(1)).stage is :visiting
  })
}

test "the name and the year are refused in every field of a brief" with scenarios {
  play(() => {
    (number, editor) = (grave_to_visit(joined("ann")), signed_in("admin"))
    for hint in ["NOWAK", "1912"] {
      clean = brief_with("")
      for brief in [
        Brief { ..clean, cemetery: "{hint}." },
        Brief { ..clean, plot: "{hint}." },
        brief_with("{hint}."),
      ] {
        expect editor.send(
          Server.desk.send_volunteers(as_seen(editor, number), brief, :same_stone)
        ) fails e and e.message.starts_with("“{hint}” would tell")
      }
    }
  })
}

test "a refusal is at the cemetery, or else the plot, the directions, or the cemetery's note"
    with scenarios {
  play(() => {
    editor = signed_in("admin")
    number = joined("ann").send(Server.inquiries.ask(asking_for("Nowak", 1912)))
    _ = editor.send(Server.cemeteries.save_note("Drugi", Edit.of("", "Ask Mr Nowak")))
    seen = as_seen(editor, number)
    var brief = Brief { cemetery: "Nowak", plot: "1912", directions: "Nowaka" }
    expect editor.send(Server.desk.send_volunteers(seen, brief, :same_stone)) fails e
      and e.field == "cemetery"
    brief.cemetery = "Drugi"
    expect editor.send(Server.desk.send_volunteers(seen, brief, :same_stone)) fails e
      and e.field == "plot"
    brief.plot = "4"
    expect editor.send(Server.desk.send_volunteers(seen, brief, :same_stone)) fails e
      and e.field == "directions"
    brief.directions = ""
    expect editor.send(Server.desk.send_volunteers(seen, brief, :same_stone)) fails e
      and e.message.starts_with("“Nowak” in that cemetery's note")
  })
}

test "directions are refused for any spelling, and any year in the range" with scenarios {
  play(() => {
    asking = asking_for("Schmidt", 1912, other_spellings: ["Kowalski"], give_or_take: 2)
    (number, editor) = (joined("ann").send(Server.inquiries.ask(asking)), signed_in("admin"))
    for telling in ["grób Kowalskich", "KOWAL??I", "grave 1910", "grave 1914"] {
      expect request_visit(editor, number, directions: Prose(telling)) fails e
        and "{e}".contains("would tell volunteers")
    }

    request_visit(editor, number, directions: "Grave 1909")
    request_visit(editor, number, directions: "grave 1915")
  })
}

test "a quoted reading is refused in the directions, the plot and the note, unless it shows little"
    with scenarios {
  (surname, text, quoted) = each<(Surname, Text, Text?)>(
    ("Nowak-Kowalska", "Last read as NOW?K?KOWAL?KA. Please look again.", "NOW?K?KOWAL?KA"),
    ("O'Brien", "O?BR?EN", "O?BR?EN"),
    ("Weißmann", "WEI?MANN", "WEI?MANN"),
    ("Nowak", "Last read as 19?2r.", "19?2"),
    ("Nowak-Kowalska", "N???K?????????", none),
    ("Nowak", "Last read as ????? and 1???r.", none),
    ("Nowak", "Is the gate open? Row 1, grave 9.", none),
  )

  play(() => {
    (number, editor) = (grave_to_visit(joined("ann"), surname: surname), signed_in("admin"))
    var replies = [brief_with(Prose(text)), Brief { ..brief_with(""), plot: Plot(text) }].map(
      brief => {
        editor.post_call(Server.desk.send_volunteers(as_seen(editor, number), brief, :same_stone))
      }
    )

    writing = Server.cemeteries.save_note(tarnow, Edit.of<CemeteryNote>("", CemeteryNote(text)))
    replies.push(editor.post_call(writing))
    for reply in replies {
      expect reply.status() == if quoted is none { 200 } else { 400 }
      if quoted is some(stretch) { expect reply.contains("“{stretch}” would tell volunteers") }
    }
  })
}

test "volunteers aren't sent for an inquiry that has been withdrawn" with scenarios {
  play(() => {
    (ann, editor) = (joined("ann"), signed_in("admin"))
    number = grave_to_visit(ann)
    ann.send(Server.inquiries.withdraw(number))
    expect request_visit(editor, number) fails e and "{e}".contains("The family has withdrawn")
  })
}

// ## What was asked, and how the readings fit it

test "the editor and the family see all the spellings and the range" with scenarios, test_tabs {
  play(() => {
    ann = joined("ann")
    asking = asking_for(
      "Nowak",
      1850,
      event: :born,
      other_spellings: ["Nowakowa", "Novak"],
      give_or_take: 3,
    )
    number = ann.send(Server.inquiries.ask(asking))
    for tab in [
      signed_in("admin").open_tab("/desk/{number}"),
      ann.open_tab("/inquiries/{number}"),
    ] {
      expect tab.texts(css("aside dl > div"))[..2]
        == ["Spellings Nowak, Nowakowa, Novak", "Year of birth 1850, give or take 3: 1847 to 1853"]
    }
  })
}

test "an editor sees the readings lined up, and how they fit" with scenarios, test_tabs {
  play(() => {
    number = grave_to_visit(joined("ann"), surname: "Żółtek")
    tab = signed_in("admin").open_tab("/desk/{number}")
    expect tab.is_visible("No volunteer has saved a reading yet.")
    read_stone(volunteer("bo"), number, "ŻÓ??E?", died: "19??", born: "1850")
    read_stone(volunteer("cy"), number, "ZÓŁ?E?", died: "?912")
    read_stone(volunteer("di"), number, "Ż????")
    wait(15s)

    expect tab.texts(css("#verdict h2")) == ["The reading could be this name"]
    expect tab.texts(css("#verdict dd")) == [
      "Could fit 3 of 6 characters agree, 1 disputed, 2 illegible. Some readers counted another length.",
      "Matches 4 of 4 characters agree.",
    ]
    expect tab.texts(css(".surname tr")) == [
      "bo Ż Ó ? ? E ?", "cy Z Ó Ł ? E ?", "Combined Ż / Z Ó Ł ? E ?", "Hoped for Ż Ó Ł T E K",
      "di Ż ? ? ? ?", "Combined Ż ? ? ? ?",
    ]
    expect tab.texts(css(".reading .clash")) == ["Ż", "Z"]
    expect tab.texts(css(".surname .filled")) == ["Ł", "Ż"]
    expect tab.texts(css(".mark-contested")) == ["Ż"] and tab.texts(css(".mark-gap")) == ["T", "K"]
    expect tab.texts(css(".born tr")) == ["bo 1 8 5 0", "Combined 1 8 5 0"]
    expect tab.texts(css(".comparison .alert")) == [
      "Surname: readers counted 6 and 5 characters. Only readings of equal length are lined up.",
    ]
    expect tab.is_visible("ŻÓŁTEK has 6 characters, and this has 5.")
  })
}

test "a year of birth isn't compared with the year of death" with scenarios, test_tabs {
  play(() => {
    editor = signed_in("admin")
    number = joined("ann").send(Server.inquiries.ask(asking_for("Nowak", 1912, event: :born)))
    request_visit(editor, number)
    read_stone(volunteer("bo"), number, "NOWAK", died: "1912", born: "18?2")
    tab = editor.open_tab("/desk/{number}")
    expect tab.texts(css("#verdict h2")) == ["The reading doesn't fit"]
    expect tab.texts(css(".born .mark-differs")) == ["9"]
  })
}

test "the editor, and the family once answered, see how each spelling and year fits"
    with scenarios, test_tabs {
  play(() => {
    (ann, editor) = (joined("ann"), signed_in("admin"))
    asking =
      asking_for("Meyer", 1910, other_spellings: ["Major", "Majer", "Mayerr"], give_or_take: 2)
    number = stone_read_as(ann, asking, [("MA?ER", "19?9")])
    (office, family) = (editor.open_tab("/desk/{number}"), ann.open_tab("/inquiries/{number}"))
    expect office.texts(css(".hoped")) == [
      "Hoped for M E Y E R",
      "Hoped for M A J O R",
      "Hoped for M A J E R",
      "Hoped for 1908 to 1912",
    ]
    expect family.count(css("#verdict")) == 0

    answer(editor, number, :possible)
    family.reload()
    for tab in [office, family] {
      expect tab.texts(css("#verdict dd > .badge")) == ["Could fit", "Could fit"]
      expect tab.texts(css(".spelling-fits li")) == [
        "Majer Could fit 4 of 5 characters agree, 1 illegible.",
        "Meyer Doesn't fit 3 of 5 characters agree, 1 different, 1 illegible.",
        "Major Doesn't fit 3 of 5 characters agree, 1 different, 1 illegible.",
        "Mayerr Doesn't fit No legible reading has 6 characters.",
      ]
      expect tab.texts(css("#verdict dd"))[1] == "Could fit 1909 could fit, out of 1908 to 1912."
    }
  })
}

test "a near miss on accent marks is shown for its own spelling" with scenarios, test_tabs {
  play(() => {
    asking = asking_for("Schak", 1910, other_spellings: ["Żak"], give_or_take: 2)
    number = stone_read_as(joined("ann"), asking, [("ZAK", "1912")])
    tab = signed_in("admin").open_tab("/desk/{number}")
    expect tab.texts(css("#verdict h2")) == ["The reading doesn't fit"]
    expect tab.texts(css(".spelling-fits li")) == [
      "Schak Doesn't fit No legible reading has 5 characters.",
      "Żak Doesn't fit 2 of 3 characters agree, 1 different. Only accent marks differ.",
    ]
    expect tab.texts(css("#verdict dd"))[1] == "Matches 1912 matches, out of 1908 to 1912."
  })
}

test "a form that the family left out is pointed out, and the fit stays as it is"
    with scenarios, test_tabs {
  play(() => {
    (ann, editor) = (joined("ann"), signed_in("admin"))
    asking = asking_for("Nowak", 1910, other_spellings: ["Nowack"], give_or_take: 2)
    number = stone_read_as(ann, asking, [("NOWAKO?A", "1913")])
    answer(editor, number, :different)
    (office, family) = (editor.open_tab("/desk/{number}"), ann.open_tab("/inquiries/{number}"))
    expect office.is_visible("None of the spellings has 8 characters.")
    for tab in [office, family] {
      expect tab.texts(css("#verdict dd > .badge")) == ["Doesn't fit", "Doesn't fit"]
      expect tab.texts(css(".near-miss"))
        == ["A near miss: Nowakowa (a wife or widow) could fit, but wasn't asked for."]
      expect tab.texts(css("#verdict dd"))[1] == "Doesn't fit No year from 1908 to 1912 fits."
    }
  })
}

// ## Another visit

test "another visit adds to the readings, and each volunteer reads it blind" with scenarios {
  play(() => {
    (editor, bo, cy) = (signed_in("admin"), volunteer("bo"), volunteer("cy"))
    number = grave_to_visit(joined("ann"))
    read_stone(bo, number, "NOW??")
    request_visit(editor, number, directions: "Take a torch")
    read_stone(cy, number, "???AK")
    expect surnames_shown(cy, number) == ["NOW??", "???AK"]
      and surnames_shown(bo, number).is_empty()
    read_stone(bo, number, "NOWI?")
    case = editor.send(Server.desk.one(number))
    expect case.visits.map(it => it.brief.directions) == ["", "Take a torch"]
    expect case.readings.map(it => (it.visit, it.is_second_look))
      == [(1, false), (2, false), (2, true)]
  })
}

test "closing an inquiry doesn't show a volunteer the visit that they missed" with scenarios {
  play(() => {
    (ann, bo) = (joined("ann"), volunteer("bo"))
    number = grave_to_visit(ann)
    read_stone(bo, number, "NOW??")
    request_visit(signed_in("admin"), number)
    read_stone(volunteer("cy"), number, "???AK")
    ann.send(Server.inquiries.withdraw(number))
    expect surnames_shown(bo, number) == ["NOW??"]
  })
}

test "the editor and the volunteers see the readings from every visit" with scenarios, test_tabs {
  play(() => {
    (ann, bo, editor) = (joined("ann"), volunteer("bo"), signed_in("admin"))
    number = grave_to_visit(ann)
    bo.send(Server.visits.save_reading(errand(bo, number), carving("NOW??"), "Moss"))
    wait(1s)
    read_stone(volunteer("al"), number, "N????")
    wait(24h)
    request_visit(editor, number, directions: "Take a torch")
    read_stone(bo, number, "???AK")

    (office, field) = (editor.open_tab("/desk/{number}"), bo.open_tab("/graves/{number}"))
    expect office.texts(css("aside li")) == [
      "bo Visit 1 · Mar 1, 2027 “Moss”",
      "al Visit 1 · Mar 1, 2027",
      "bo, again Visit 2 · Mar 2, 2027 Read after seeing the earlier readings",
    ]
    place = "Stary Cmentarz, Tarnów Section 4, row 2"
    expect office.texts(css("aside dd")) == [
      "Stary Cmentarz, Tarnów", "Section 4, row 2", "Mar 1, 2027",
      "Mar 1, 2027", place,
      "Mar 2, 2027", "The same stone", place, "Take a torch",
    ]
    expect office.count(css("#places")) == 0
    for tab in [office, field] {
      expect tab.texts(css(".carving")) == ["N O W A K"]
      expect tab.texts(css("figcaption")) == ["From 3 readings"]
    }

    expect field.has_text(css(".alert"), "the editor can see it")
    ann.send(Server.inquiries.withdraw(number))
    field.reload()
    expect field.has_text(css(".alert"), "the inquiry is closed")
  })
}
