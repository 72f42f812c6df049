// Text that shows nothing counts as blank, and any other is kept as it was typed.
import test_tabs { BrowserTab, css }
import server/members
import server/saved_state
import server/scenarios
import ../share/cemetery { CemeteryNote, cemetery_key }
import ../share/request { Prose }
import ../share/roles { Role }
import ./desk
import ./helpers {
  as_seen, carving, errand, grave_to_visit, joined, play, play_on, request_visit, signed_in, tarnow,
  volunteer, write_note,
}
import ./main
import ./state { database }
import ./visits

// Spaces, joiners, marks of direction, a soft hyphen, fillers, a selector, a tag and a control.
const unseen = " \n\u{a0}\u{3000}\u{200b}\u{200c}\u{200d}\u{2060}\u{feff}\u{200e}\u{202b}\u{2068}\u{ad}\u{34f}\u{3164}\u{fe0f}\u{e0020}\u{1}"

// Each of them alone, and all of them together.
fn unseen_texts() -> List<Text> { unseen.chars.map(it => "{it}") + [Text(unseen)] }

fn expect_no_note(grave: BrowserTab) {
  expect grave.is_visible("What can you read?") and grave.count(css("#cemetery-note")) == 0
}

test "a note is cleared just if it shows nothing" with scenarios {
  play(() => {
    (number, editor) = (grave_to_visit(joined("ann")), signed_in("admin"))
    for blank in unseen_texts() {
      for shown in ["ż", ".", "🔑", ""] {
        note = CemeteryNote("{blank}{shown}{blank}")
        write_note(editor, number, note)
        expect editor.send(Server.desk.one(number)).cemetery_note
          == if shown.is_empty() { none } else { some(note) }
      }
    }
  })
}

test "a note of only a zero-width space is blank, and clears the old one"
    with scenarios, test_tabs {
  play(() => {
    (number, editor) = (grave_to_visit(joined("ann")), signed_in("admin"))
    write_note(editor, number, "Use the north gate.")
    tab = editor.open_tab("/desk/{number}")
    tab.type("Cemetery note", "\u{200b}")
    tab.click("Save note")
    expect editor.send(Server.desk.one(number)).cemetery_note is none
    expect tab.value("Cemetery note") == ""
    expect_no_note(volunteer("bo").open_tab("/graves/{number}"))
  })
}

// No call saves such a note any more, so this puts one in the store before the server starts.
fn main_with_an_unseen_note() -> u8 {
  save_an_unseen_note() catch _ { return 1 }
  main.main()
}

fn save_an_unseen_note() {
  with saved_state.Store = database.open(state.store_options) {
    members.add_admin_from_env_with(
      "ADMIN_EMAIL",
      "ADMIN_PASSWORD",
      database,
      Role.admin.rank,
      (draft, _) => draft.state.cemetery_notes.insert(cemetery_key(tarnow), "\u{200b}"),
    )
  }
}

test "an earlier release's note of only a zero-width space gets no heading"
    with scenarios, test_tabs {
  play_on(main_with_an_unseen_note, () => {
    (number, bo) = (grave_to_visit(joined("ann")), volunteer("bo"))
    expect bo.send(Server.visits.one(number)).cemetery_note == "\u{200b}"
    expect_no_note(bo.open_tab("/graves/{number}"))
  })
}

test "a remark that shows nothing doesn't explain an empty reading" with scenarios {
  play(() => {
    (number, bo) = (grave_to_visit(joined("ann")), volunteer("bo"))
    for blank in unseen_texts() {
      expect bo.send(
        Server.visits.save_reading(errand(bo, number), carving(""), Prose(blank))
      ) fails e and e.message == "Type what you can read, or say here why you can't."
    }
  })
}

test "directions, a remark or a message that show nothing get no box or heading"
    with scenarios, test_tabs {
  play(() => {
    (number, editor, bo) = (grave_to_visit(joined("ann")), signed_in("admin"), volunteer("bo"))
    request_visit(editor, number, directions: unseen)
    bo.send(Server.visits.save_reading(errand(bo, number), carving("NOW??"), unseen))
    editor.send(Server.desk.answer(as_seen(editor, number), :possible, unseen))
    for tab in [bo.open_tab("/graves/{number}"), editor.open_tab("/desk/{number}")] {
      expect tab.count(css(".prose")) == 0 and tab.count(css("dt", text: "Directions")) == 0
    }
  })
}
