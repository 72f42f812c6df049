import test_tabs { BrowserTab, css, role }
import server/scenarios { TestClient, wait }
import ../share/request { Note, Plot }
import ../share/typed_request { TypedRequest }
import ./helpers {
  answer, as_seen, asking_for, brief_with, carving, errand, grave_to_visit, invited, joined, play,
  read_stone, request_visit, signed_in, stone_read_as, surnames_shown, volunteer,
}
import ./inquiries
import ./visits

test "an editor sends volunteers, once the name is out of the directions"
    with scenarios, test_tabs {
  play(() => {
    ann = joined("ann")
    _ = ann.send(Server.inquiries.ask(TypedRequest {
      ..asking_for("Nowak", 1912),
      plot: "Grób Nowaków",
    }))

    tab = invited("ewa", :editor).0.open_tab("/desk/1")
    tab.click(role(:button, "Send volunteers"))
    expect tab.texts(css(".field-error"))
      == ["“Nowaków” would tell volunteers what the family hopes to find. Put it another way."]

    tab.type("Section, row and grave", "Section 4")
    tab.type("Directions", "Under the lime tree")
    tab.click(role(:button, "Send volunteers"))
    expect tab.has_text(css("aside"), "Under the lime tree")
    expect ann.send(Server.inquiries.one(1)).stage is :visiting
  })
}

test "the name and the year are refused in every field of a brief" with scenarios {
  play(() => {
    (number, editor) = (grave_to_visit(joined("ann")), signed_in("admin"))
    for hint in ["NOWAK", "1912"] {
      clean = brief_with("")
      for brief in [
        Brief { ..clean, cemetery: "{hint}." },
        Brief { ..clean, plot: "{hint}." },
        brief_with("{hint}."),
      ] {
        expect editor.send(
          Server.desk.send_volunteers(as_seen(editor, number), brief, :same_stone)
        ) fails e and e.message.starts_with("“{hint}” would tell")
      }
    }
  })
}

test "directions are refused for any spelling, and any year in the range" with scenarios {
  play(() => {
    asking = asking_for("Schmidt", 1912, other_spellings: ["Kowalski"], give_or_take: 2)
    (number, editor) = (joined("ann").send(Server.inquiries.ask(asking)), signed_in("admin"))
    for telling in ["grób Kowalskich", "KOWAL??I", "grave 1910", "grave 1914"] {
      expect request_visit(editor, number, directions: Note(telling)) fails e
        and "{e}".contains("would tell volunteers")
    }

    request_visit(editor, number, directions: "Grave 1909")
    request_visit(editor, number, directions: "grave 1915")
  })
}

test "volunteers aren't sent for an inquiry that has been withdrawn" with scenarios {
  play(() => {
    (ann, editor) = (joined("ann"), signed_in("admin"))
    number = grave_to_visit(ann)
    ann.send(Server.inquiries.withdraw(number))
    expect request_visit(editor, number) fails e and "{e}".contains("The family has withdrawn")
  })
}

test "an editor sees the readings lined up, and how they fit" with scenarios, test_tabs {
  play(() => {
    number = grave_to_visit(joined("ann"), surname: "Żółtek")
    tab = signed_in("admin").open_tab("/desk/{number}")
    expect tab.is_visible("No volunteer has saved a reading yet.")
    read_stone(volunteer("bo"), number, "ŻÓ??E?", died: "19??", born: "1850")
    read_stone(volunteer("cy"), number, "ZÓŁ?E?", died: "?912")
    read_stone(volunteer("di"), number, "Ż????")
    wait(15s)

    expect tab.texts(css("#verdict h2")) == ["The reading could be this name"]
    expect tab.texts(css("#verdict dd")) == [
      "Could fit 3 of 6 characters agree, 1 disputed, 2 illegible. Some readers counted another length.",
      "Matches 4 of 4 characters agree.",
    ]
    expect tab.texts(css(".surname tr")) == [
      "bo Ż Ó ? ? E ?", "cy Z Ó Ł ? E ?", "Combined Ż / Z Ó Ł ? E ?", "Hoped for Ż Ó Ł T E K",
      "di Ż ? ? ? ?", "Combined Ż ? ? ? ?",
    ]
    expect tab.texts(css(".reading .clash")) == ["Ż", "Z"]
    expect tab.texts(css(".surname .filled")) == ["Ł", "Ż"]
    expect tab.texts(css(".mark-contested")) == ["Ż"] and tab.texts(css(".mark-gap")) == ["T", "K"]
    expect tab.texts(css(".born tr")) == ["bo 1 8 5 0", "Combined 1 8 5 0"]
    expect tab.texts(css(".comparison .alert")) == [
      "Surname: readers counted 6 and 5 characters. Only readings of equal length are lined up.",
    ]
    expect tab.is_visible("ŻÓŁTEK has 6 characters, and this has 5.")
  })
}

test "a year of birth isn't compared with the year of death" with scenarios, test_tabs {
  play(() => {
    editor = signed_in("admin")
    number = joined("ann").send(Server.inquiries.ask(asking_for("Nowak", 1912, event: :born)))
    request_visit(editor, number)
    read_stone(volunteer("bo"), number, "NOWAK", died: "1912", born: "18?2")
    tab = editor.open_tab("/desk/{number}")
    expect tab.texts(css("#verdict h2")) == ["The reading doesn't fit"]
    expect tab.texts(css(".born .mark-differs")) == ["9"]
  })
}

test "another visit adds to the readings, and each volunteer reads it blind" with scenarios {
  play(() => {
    (editor, bo, cy) = (signed_in("admin"), volunteer("bo"), volunteer("cy"))
    number = grave_to_visit(joined("ann"))
    read_stone(bo, number, "NOW??")
    request_visit(editor, number, directions: "Take a torch")
    read_stone(cy, number, "???AK")
    expect surnames_shown(cy, number) == ["NOW??", "???AK"]
      and surnames_shown(bo, number).is_empty()
    read_stone(bo, number, "NOWI?")
    case = editor.send(Server.desk.one(number))
    expect case.visits.map(it => it.brief.directions) == ["", "Take a torch"]
    expect case.readings.map(it => (it.visit, it.is_second_look))
      == [(1, false), (2, false), (2, true)]
  })
}

test "closing an inquiry doesn't show a volunteer the visit that they missed" with scenarios {
  play(() => {
    (ann, bo) = (joined("ann"), volunteer("bo"))
    number = grave_to_visit(ann)
    read_stone(bo, number, "NOW??")
    request_visit(signed_in("admin"), number)
    read_stone(volunteer("cy"), number, "???AK")
    ann.send(Server.inquiries.withdraw(number))
    expect surnames_shown(bo, number) == ["NOW??"]
  })
}

test "the editor and the volunteers see the readings from every visit" with scenarios, test_tabs {
  play(() => {
    (ann, bo, editor) = (joined("ann"), volunteer("bo"), signed_in("admin"))
    number = grave_to_visit(ann)
    bo.send(Server.visits.save_reading(errand(bo, number), carving("NOW??"), "Moss"))
    wait(1s)
    read_stone(volunteer("al"), number, "N????")
    wait(24h)
    request_visit(editor, number, directions: "Take a torch")
    read_stone(bo, number, "???AK")

    (office, field) = (editor.open_tab("/desk/{number}"), bo.open_tab("/graves/{number}"))
    expect office.texts(css("aside li")) == [
      "bo Visit 1 · Mar 1, 2027 “Moss”",
      "al Visit 1 · Mar 1, 2027",
      "bo, again Visit 2 · Mar 2, 2027 Read after seeing the earlier readings",
    ]
    place = "Stary Cmentarz, Tarnów Section 4, row 2"
    expect office.texts(css("aside dd")) == [
      "Stary Cmentarz, Tarnów", "Section 4, row 2", "Mar 1, 2027",
      "Mar 1, 2027", place,
      "Mar 2, 2027", "The same stone", place, "Take a torch",
    ]
    expect office.count(css("#places")) == 0
    for tab in [office, field] {
      expect tab.texts(css(".carving")) == ["N O W A K"]
      expect tab.texts(css("figcaption")) == ["From 3 readings"]
    }

    expect field.has_text(css(".alert"), "the editor can see it")
    ann.send(Server.inquiries.withdraw(number))
    field.reload()
    expect field.has_text(css(".alert"), "the inquiry is closed")
  })
}

// ## Other spellings, and a range of years

test "the editor and the family see all the spellings and the range" with scenarios, test_tabs {
  play(() => {
    ann = joined("ann")
    asking = asking_for(
      "Nowak",
      1850,
      event: :born,
      other_spellings: ["Nowakowa", "Novak"],
      give_or_take: 3,
    )
    number = ann.send(Server.inquiries.ask(asking))
    for tab in [
      signed_in("admin").open_tab("/desk/{number}"),
      ann.open_tab("/inquiries/{number}"),
    ] {
      expect tab.texts(css("aside dl > div"))[..2]
        == ["Spellings Nowak, Nowakowa, Novak", "Year of birth 1850, give or take 3: 1847 to 1853"]
    }
  })
}

test "the editor, and the family once answered, see how each spelling and year fits"
    with scenarios, test_tabs {
  play(() => {
    (ann, editor) = (joined("ann"), signed_in("admin"))
    asking =
      asking_for("Meyer", 1910, other_spellings: ["Major", "Majer", "Mayerr"], give_or_take: 2)
    number = stone_read_as(ann, asking, [("MA?ER", "19?9")])
    (office, family) = (editor.open_tab("/desk/{number}"), ann.open_tab("/inquiries/{number}"))
    expect office.texts(css(".hoped")) == [
      "Hoped for M E Y E R",
      "Hoped for M A J O R",
      "Hoped for M A J E R",
      "Hoped for 1908 to 1912",
    ]
    expect family.count(css("#verdict")) == 0

    answer(editor, number, :possible)
    family.reload()
    for tab in [office, family] {
      expect tab.texts(css("#verdict dd > .badge")) == ["Could fit", "Could fit"]
      expect tab.texts(css(".spelling-fits li")) == [
        "Majer Could fit 4 of 5 characters agree, 1 illegible.",
        "Meyer Doesn't fit 3 of 5 characters agree, 1 different, 1 illegible.",
        "Major Doesn't fit 3 of 5 characters agree, 1 different, 1 illegible.",
        "Mayerr Doesn't fit No legible reading has 6 characters.",
      ]
      expect tab.texts(css("#verdict dd"))[1] == "Could fit 1909 could fit, out of 1908 to 1912."
    }
  })
}

test "a near miss on accent marks is shown for its own spelling" with scenarios, test_tabs {
  play(() => {
    asking = asking_for("Schak", 1910, other_spellings: ["Żak"], give_or_take: 2)
    number = stone_read_as(joined("ann"), asking, [("ZAK", "1912")])
    tab = signed_in("admin").open_tab("/desk/{number}")
    expect tab.texts(css("#verdict h2")) == ["The reading doesn't fit"]
    expect tab.texts(css(".spelling-fits li")) == [
      "Schak Doesn't fit No legible reading has 5 characters.",
      "Żak Doesn't fit 2 of 3 characters agree, 1 different. Only accent marks differ.",
    ]
    expect tab.texts(css("#verdict dd"))[1] == "Matches 1912 matches, out of 1908 to 1912."
  })
}

test "a form that the family left out is pointed out, and the fit stays as it is"
    with scenarios, test_tabs {
  play(() => {
    (ann, editor) = (joined("ann"), signed_in("admin"))
    asking = asking_for("Nowak", 1910, other_spellings: ["Nowack"], give_or_take: 2)
    number = stone_read_as(ann, asking, [("NOWAKO?A", "1913")])
    answer(editor, number, :different)
    (office, family) = (editor.open_tab("/desk/{number}"), ann.open_tab("/inquiries/{number}"))
    expect office.is_visible("None of the spellings has 8 characters.")
    for tab in [office, family] {
      expect tab.texts(css("#verdict dd > .badge")) == ["Doesn't fit", "Doesn't fit"]
      expect tab.texts(css(".near-miss"))
        == ["A near miss: Nowakowa (a wife or widow) could fit, but wasn't asked for."]
      expect tab.texts(css("#verdict dd"))[1] == "Doesn't fit No year from 1908 to 1912 fits."
    }
  })
}

// ## The same stone, or a different grave

fn chosen(tab: BrowserTab) -> List<Destination> {
  Destination.all.filter(it => tab.is_checked(role(:radio, it.label)))
}

fn destinations(editor: TestClient, number: Int) -> List<Destination> {
  editor.send(Server.desk.one(number)).visits.map(it => it.destination)
}

test "another visit starts at the same stone, and a changed place makes the editor choose"
    with scenarios, test_tabs {
  (field, choice) = (each("Cemetery and town", "Section, row and grave"), each(Destination.all))
  play(() => {
    (number, editor) = (grave_to_visit(joined("ann")), signed_in("admin"))
    tab = editor.open_tab("/desk/{number}")
    expect not tab.is_visible("A different grave")
    read_stone(volunteer("bo"), number, "NOW??")
    tab.reload()
    tab.click(role(:tab, "Ask for another visit"))
    tab.type("Directions", "Take a torch")
    expect chosen(tab) == [:same_stone]

    original = tab.value(field)
    tab.type(field, "Elsewhere")
    expect chosen(tab).is_empty()
    tab.type(field, original)
    expect chosen(tab) == [:same_stone]

    tab.type(field, "Elsewhere")
    tab.click(role(:button, "Ask for another visit"))
    expect tab.count(css(".field-error")) == 1 and destinations(editor, number).size == 1
    tab.click(role(:radio, choice.label))
    tab.click(role(:button, "Ask for another visit"))
    expect destinations(editor, number) == [:same_stone, choice] and chosen(tab) == [choice]
  })
}

// "Grave 7" has one reading, and the editor has the form for another visit open.
fn after_grave_seven(editor: TestClient) -> BrowserTab {
  number = joined("ann").send(Server.inquiries.ask(asking_for("Nowak", 1912)))
  request_visit(editor, number, plot: "Grave 7")
  read_stone(volunteer("bo"), number, "NOW??")
  tab = editor.open_tab("/desk/{number}")
  tab.click(role(:tab, "Ask for another visit"))
  tab
}

test "a changed plot clears a click on the same stone, but not one on a different grave"
    with scenarios, test_tabs {
  choice = each(Destination.all)
  play(() => {
    editor = signed_in("admin")
    tab = after_grave_seven(editor)
    tab.click(role(:radio, choice.label))
    tab.type("Directions", "Take a torch")
    expect chosen(tab) == [choice]

    tab.type("Section, row and grave", "Grave 9")
    if choice is :same_stone {
      expect chosen(tab).is_empty()
      tab.click(role(:button, "Ask for another visit"))
      expect destinations(editor, 1).size == 1
      tab.click(role(:radio, choice.label))
    }

    tab.click(role(:button, "Ask for another visit"))
    expect destinations(editor, 1) == [:same_stone, choice]
  })
}

table PlaceField | label: Str               | first: Str               | second: Str | third: Str {
  cemetery       | "Cemetery and town"      | "Stary Cmentarz, Tarnów" | "Powązki"   | "Lublin"
  plot           | "Section, row and grave" | "Grave 7"                | "Grave 9"   | "Grave 8"
}

fn PlaceField.texts(self) -> List<Text> { [@first, @second, @third] }

type Pick = Int where 0 <= it < 3

type FormStep =
  | click(Destination)
  | retype(PlaceField, Pick)
  | add_directions
  | another_editor_sends(Pick, Destination)

// A scene only gets a few runs, so each has many steps.
type FormSteps = List<FormStep> where 20 <= it.size <= 30

fn place_in(tab: BrowserTab) -> List<Text> { PlaceField.all.map(field => tab.value(field.label)) }

test "the same stone is only ever ticked for the place that it was chosen or saved for" (
  steps: FormSteps,
) with scenarios, test_tabs {
  set_time_limit(5m)
  play(() => {
    editor = signed_in("admin")
    tab = after_grave_seven(editor)
    var clicked: Destination? = none
    var saved_place = place_in(tab), saved_choice = Destination.same_stone
    for step in steps {
      var moves = false
      match step {
        :click(choice) => {
          tab.click(role(:radio, choice.label))
          clicked = choice
        }
        :retype(field, pick) => {
          tab.type(field.label, field.texts()[pick])
          moves = true  // Even the same text is typed a key at a time.
        }
        :add_directions => tab.type("Directions", "Take a torch")
        :another_editor_sends(pick, choice) => {
          plot = PlaceField.plot.texts()[pick]
          request_visit(editor, 1, plot: Plot(plot), destination: choice)
          wait(15s)
          moves = plot != saved_place[1]
          saved_place[1] = plot
          saved_choice = choice
        }
      }

      if moves and clicked == :same_stone { clicked = none }
      if clicked is some(choice) {
        expect chosen(tab) == [choice]
      } else {
        // The tests above say when the saved choice has to be ticked.
        expect chosen(tab).all(it => it == saved_choice and place_in(tab) == saved_place)
      }
    }
  })
}

test "a click on a different grave stays, even if that was already ticked"
    with scenarios, test_tabs {
  play(() => {
    editor = signed_in("admin")
    tab = after_grave_seven(editor)
    request_visit(editor, 1, plot: "Grave 8", destination: :different_grave)
    tab.reload()
    tab.click(role(:radio, "A different grave"))
    tab.type("Section, row and grave", "Grave 9")
    expect chosen(tab) == [:different_grave]
  })
}

// Once what was typed has been saved by someone else, the field follows their next change too.
test "another editor's change of plot clears a click on the same stone" with scenarios, test_tabs {
  has_typed = each(false, true)
  play(() => {
    editor = signed_in("admin")
    tab = after_grave_seven(editor)
    if has_typed { tab.type("Section, row and grave", "Grave 8") }
    request_visit(editor, 1, plot: "Grave 8", destination: :different_grave)
    wait(15s)
    tab.click(role(:radio, "The same stone"))
    request_visit(editor, 1, plot: "Grave 9", destination: :different_grave)
    wait(15s)
    expect tab.value("Section, row and grave") == "Grave 9" and not chosen(tab).has(:same_stone)
  })
}

test "a reload doesn't bring back a click on the same stone that was cleared"
    with scenarios, test_tabs {
  (first, second) = (each("Grave 7", "Grave 8"), each("Grave 7", "Grave 9"))
  clicks = each<List<Destination>>([:same_stone], [:different_grave, :same_stone])
  play(() => {
    tab = after_grave_seven(signed_in("admin"))
    tab.type("Directions", "Take a torch")
    tab.type("Section, row and grave", first)
    for choice in clicks { tab.click(role(:radio, choice.label)) }
    if second != first { tab.type("Section, row and grave", second) }
    tab.reload()
    tab.click(role(:tab, "Ask for another visit"))
    expect tab.value("Section, row and grave") == "Grave 7" or chosen(tab).is_empty()
    expect tab.value("Directions") == "Take a torch"
      or tab.has_text(css("#notices"), "Take a torch")
  })
}

test "a correction starts at the saved choice, and the next visit at the same stone"
    with scenarios, test_tabs {
  play(() => {
    (number, editor, bo) = (grave_to_visit(joined("ann")), signed_in("admin"), volunteer("bo"))
    read_stone(bo, number, "ZIELIŃSKI")
    request_visit(editor, number, destination: :different_grave)
    tab = editor.open_tab("/desk/{number}")
    tab.type("Directions", "Take a torch")
    tab.click(role(:button, "Correct the directions"))
    expect destinations(editor, number) == [:same_stone, :different_grave]

    tab.type("Section, row and grave", "Section 9")
    expect chosen(tab).is_empty()
    tab.click(role(:radio, "A different grave"))
    tab.click(role(:button, "Correct the directions"))
    read_stone(bo, number, "NOW??")
    wait(15s)
    expect chosen(tab) == [:same_stone]
    tab.click(role(:button, "Ask for another visit"))
    expect tab.has_text(css("body"), "has changed since")
    tab.click(role(:button, "Ask for another visit"))
    expect destinations(editor, number) == [:same_stone, :different_grave, :same_stone]
  })
}

test "a choice that was made for one visit isn't carried over to the next"
    with scenarios, test_tabs {
  reloads = each(false, true)
  play(() => {
    (number, editor, bo) = (grave_to_visit(joined("ann")), signed_in("admin"), volunteer("bo"))
    read_stone(bo, number, "ZIELIŃSKI")
    request_visit(editor, number)
    tab = editor.open_tab("/desk/{number}")
    tab.click(role(:radio, "A different grave"))
    if reloads { tab.set_network(:offline) }
    read_stone(bo, number, "NOW??")
    wait(15s)
    tab.set_network(:ok)
    if reloads { tab.reload() }
    tab.click(role(:tab, "Ask for another visit"))
    expect chosen(tab) == [:same_stone]
  })
}

test "a changed place still makes the editor choose after a reload" with scenarios, test_tabs {
  play(() => {
    (number, editor) = (grave_to_visit(joined("ann")), signed_in("admin"))
    read_stone(volunteer("bo"), number, "ZIELIŃSKI")
    request_visit(editor, number)
    tab = editor.open_tab("/desk/{number}")
    tab.type("Section, row and grave", "Section 9")
    tab.reload()
    expect tab.value("Section, row and grave") == "Section 9" and chosen(tab).is_empty()
  })
}
