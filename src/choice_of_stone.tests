// How an editor's form asks whether a visit is to the same stone or a different grave. What each
// answer does to the readings is in readings.tests.
import test_tabs { BrowserTab, css, role }
import server/scenarios { TestClient, wait }
import ../share/destination { Destination }
import ../share/request { Plot }
import ./desk
import ./helpers {
  asking_for, grave_to_visit, joined, play, read_stone, request_visit, signed_in, volunteer,
}
import ./inquiries

fn chosen(tab: BrowserTab) -> List<Destination> {
  Destination.all.filter(it => tab.is_checked(role(:radio, it.label)))
}

fn destinations(editor: TestClient, number: Int) -> List<Destination> {
  editor.send(Server.desk.one(number)).visits.map(it => it.destination)
}

test "another visit starts at the same stone, and a changed place makes the editor choose"
    with scenarios, test_tabs {
  (field, choice) = (each("Cemetery and town", "Section, row and grave"), each(Destination.all))
  play(() => {
    (number, editor) = (grave_to_visit(joined("ann")), signed_in("admin"))
    tab = editor.open_tab("/desk/{number}")
    expect not tab.is_visible("A different grave")
    read_stone(volunteer("bo"), number, "NOW??")
    tab.reload()
    tab.click(role(:tab, "Ask for another visit"))
    tab.type("Directions", "Take a torch")
    expect chosen(tab) == [:same_stone]

    original = tab.value(field)
    tab.type(field, "Elsewhere")
    expect chosen(tab).is_empty()
    tab.type(field, original)
    expect chosen(tab) == [:same_stone]

    tab.type(field, "Elsewhere")
    tab.click(role(:button, "Ask for another visit"))
    expect tab.count(css(".field-error")) == 1 and destinations(editor, number).size == 1
    tab.click(role(:radio, choice.label))
    tab.click(role(:button, "Ask for another visit"))
    expect destinations(editor, number) == [:same_stone, choice] and chosen(tab) == [choice]
  })
}

// "Grave 7" has one reading, and the editor has the form for another visit open.
fn after_grave_seven(editor: TestClient) -> BrowserTab {
  number = joined("ann").send(Server.inquiries.ask(asking_for("Nowak", 1912)))
  request_visit(editor, number, plot: "Grave 7")
  read_stone(volunteer("bo"), number, "NOW??")
  tab = editor.open_tab("/desk/{number}")
  tab.click(role(:tab, "Ask for another visit"))
  tab
}

test "a changed plot clears a click on the same stone, but not one on a different grave"
    with scenarios, test_tabs {
  choice = each(Destination.all)
  play(() => {
    editor = signed_in("admin")
    tab = after_grave_seven(editor)
    tab.click(role(:radio, choice.label))
    tab.type("Directions", "Take a torch")
    expect chosen(tab) == [choice]

    tab.type("Section, row and grave", "Grave 9")
    if choice is :same_stone {
      expect chosen(tab).is_empty()
      tab.click(role(:button, "Ask for another visit"))
      expect destinations(editor, 1).size == 1
      tab.click(role(:radio, choice.label))
    }

    tab.click(role(:button, "Ask for another visit"))
    expect destinations(editor, 1) == [:same_stone, choice]
  })
}

table PlaceField | label: Str               | first: Str               | second: Str | third: Str {
  cemetery       | "Cemetery and town"      | "Stary Cmentarz, Tarnów" | "Powązki"   | "Lublin"
  plot           | "Section, row and grave" | "Grave 7"                | "Grave 9"   | "Grave 8"
}

fn PlaceField.texts(self) -> List<Text> { [@first, @second, @third] }

type Pick = Int where 0 <= it < 3

type FormStep =
  | click(Destination)
  | retype(PlaceField, Pick)
  | add_directions
  | another_editor_sends(Pick, Destination)

// A scene only gets a few runs, so each has many steps.
type FormSteps = List<FormStep> where 20 <= it.size <= 30

fn place_in(tab: BrowserTab) -> List<Text> { PlaceField.all.map(field => tab.value(field.label)) }

test "the same stone is only ever ticked for the place that it was chosen or saved for" (
  steps: FormSteps,
) with scenarios, test_tabs {
  set_time_limit(5m)
  play(() => {
    editor = signed_in("admin")
    tab = after_grave_seven(editor)
    var clicked: Destination? = none
    var saved_place = place_in(tab), saved_choice = Destination.same_stone
    for step in steps {
      var moves = false
      match step {
        :click(choice) => {
          tab.click(role(:radio, choice.label))
          clicked = choice
        }
        :retype(field, pick) => {
          tab.type(field.label, field.texts()[pick])
          moves = true  // Even the same text is typed a key at a time.
        }
        :add_directions => tab.type("Directions", "Take a torch")
        :another_editor_sends(pick, choice) => {
          plot = PlaceField.plot.texts()[pick]
          request_visit(editor, 1, plot: Plot(plot), destination: choice)
          wait(15s)
          moves = plot != saved_place[1]
          saved_place[1] = plot
          saved_choice = choice
        }
      }

      if moves and clicked == :same_stone { clicked = none }
      if clicked is some(choice) {
        expect chosen(tab) == [choice]
      } else {
        // The tests above say when the saved choice has to be ticked.
        expect chosen(tab).all(it => it == saved_choice and place_in(tab) == saved_place)
      }
    }
  })
}

test "a click on a different grave stays, even if that was already ticked"
    with scenarios, test_tabs {
  play(() => {
    editor = signed_in("admin")
    tab = after_grave_seven(editor)
    request_visit(editor, 1, plot: "Grave 8", destination: :different_grave)
    tab.reload()
    tab.click(role(:radio, "A different grave"))
    tab.type("Section, row and grave", "Grave 9")
    expect chosen(tab) == [:different_grave]
  })
}

// Once what was typed has been saved by someone else, the field follows their next change too.
test "another editor's change of plot clears a click on the same stone" with scenarios, test_tabs {
  has_typed = each(false, true)
  play(() => {
    editor = signed_in("admin")
    tab = after_grave_seven(editor)
    if has_typed { tab.type("Section, row and grave", "Grave 8") }
    request_visit(editor, 1, plot: "Grave 8", destination: :different_grave)
    wait(15s)
    tab.click(role(:radio, "The same stone"))
    request_visit(editor, 1, plot: "Grave 9", destination: :different_grave)
    wait(15s)
    expect tab.value("Section, row and grave") == "Grave 9" and not chosen(tab).has(:same_stone)
  })
}

test "a reload doesn't bring back a click on the same stone that was cleared"
    with scenarios, test_tabs {
  (first, second) = (each("Grave 7", "Grave 8"), each("Grave 7", "Grave 9"))
  clicks = each<List<Destination>>([:same_stone], [:different_grave, :same_stone])
  play(() => {
    tab = after_grave_seven(signed_in("admin"))
    tab.type("Directions", "Take a torch")
    tab.type("Section, row and grave", first)
    for choice in clicks { tab.click(role(:radio, choice.label)) }
    if second != first { tab.type("Section, row and grave", second) }
    tab.reload()
    tab.click(role(:tab, "Ask for another visit"))
    expect tab.value("Section, row and grave") == "Grave 7" or chosen(tab).is_empty()
    expect tab.value("Directions") == "Take a torch"
      or tab.has_text(css("#notices"), "Take a torch")
  })
}

test "a correction starts at the saved choice, and the next visit at the same stone"
    with scenarios, test_tabs {
  play(() => {
    (number, editor, bo) = (grave_to_visit(joined("ann")), signed_in("admin"), volunteer("bo"))
    read_stone(bo, number, "ZIELIŃSKI")
    request_visit(editor, number, destination: :different_grave)
    tab = editor.open_tab("/desk/{number}")
    tab.type("Directions", "Take a torch")
    tab.click(role(:button, "Correct the directions"))
    expect destinations(editor, number) == [:same_stone, :different_grave]

    tab.type("Section, row and grave", "Section 9")
    expect chosen(tab).is_empty()
    tab.click(role(:radio, "A different grave"))
    tab.click(role(:button, "Correct the directions"))
    read_stone(bo, number, "NOW??")
    wait(15s)
    expect chosen(tab) == [:same_stone]
    tab.click(role(:button, "Ask for another visit"))
    expect tab.has_text(css("body"), "has changed since")
    tab.click(role(:button, "Ask for another visit"))
    expect destinations(editor, number) == [:same_stone, :different_grave, :same_stone]
  })
}

test "a choice that was made for one visit isn't carried over to the next"
    with scenarios, test_tabs {
  reloads = each(false, true)
  play(() => {
    (number, editor, bo) = (grave_to_visit(joined("ann")), signed_in("admin"), volunteer("bo"))
    read_stone(bo, number, "ZIELIŃSKI")
    request_visit(editor, number)
    tab = editor.open_tab("/desk/{number}")
    tab.click(role(:radio, "A different grave"))
    if reloads { tab.set_network(:offline) }
    read_stone(bo, number, "NOW??")
    wait(15s)
    tab.set_network(:ok)
    if reloads { tab.reload() }
    tab.click(role(:tab, "Ask for another visit"))
    expect chosen(tab) == [:same_stone]
  })
}

test "a changed place still makes the editor choose after a reload" with scenarios, test_tabs {
  play(() => {
    (number, editor) = (grave_to_visit(joined("ann")), signed_in("admin"))
    read_stone(volunteer("bo"), number, "ZIELIŃSKI")
    request_visit(editor, number)
    tab = editor.open_tab("/desk/{number}")
    tab.type("Section, row and grave", "Section 9")
    tab.reload()
    expect tab.value("Section, row and grave") == "Section 9" and chosen(tab).is_empty()
  })
}
