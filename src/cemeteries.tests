import tasks
import test_tabs { BrowserTab, css, role }
import server/scenarios { TestClient, anonymous, kill, start, wait }
import ../share/fit { Fit }
import ../share/typed_request { TypedRequest }
import ./desk
import ./helpers {
  answer, as_seen, asking_for, brief_with, invited, joined, listed, play, read_stone, request_visit,
  signed_in, tarnow, volunteer, write_note,
}
import ./inquiries
import ./visits

const rakowicki = "Cmentarz Rakowicki, Kraków"
const locked = "The side gate is locked after 4 pm."
const open_all_day = "The side gate is open all day."

fn note_on(editor: TestClient, number: Int) -> CemeteryNote? {
  editor.send(Server.desk.one(number)).cemetery_note
}

// Inquiries 1 and 2 are at Tarnów, which has a note, and 3 is at Rakowicki. The family typed Tarnów
// for all three. Returns the family and the editor.
fn three_graves() -> (TestClient, TestClient) {
  (ann, editor) = (joined("ann"), signed_in("admin"))
  for cemetery in [tarnow, "stary  cmentarz, TARNÓW", rakowicki] {
    request_visit(
      editor,
      ann.send(Server.inquiries.ask(asking_for("Wiśniewska", 1912))),
      cemetery: Cemetery(cemetery),
    )
  }

  write_note(editor, 1, locked)
  (ann, editor)
}

// ## What an editor does

test "an editor writes a note on one inquiry, and finds it on the others at that cemetery"
    with scenarios, test_tabs {
  play(() => {
    (ann, editor) = three_graves()
    tab = editor.open_tab("/desk/1")
    expect tab.has_text(css(".note-form"), "shared by all the graves at this cemetery")
    tab.type("Cemetery note", "Side gate.\nAsk for the key.")
    tab.click("Save note")
    tab.visit("/desk/2")
    expect tab.value("Cemetery note") == "Side gate.\nAsk for the key."
    tab.visit("/desk/3")
    expect tab.texts(css(".note-form h2")) == ["Note for {rakowicki}"]
    expect tab.value("Cemetery note") == ""

    tab.visit("/desk/{ann.send(Server.inquiries.ask(asking_for("Wiśniewska", 1912)))}")
    expect tab.count(css(".note-form")) == 0
  })
}

test "a note of 500 characters is saved, one of 501 is refused, and a blank one clears it"
    with scenarios, test_tabs {
  blank = each("", "   ", "\n\u{a0}\n")
  play(() => {
    (_, editor) = three_graves()
    longest = ["ż", "ó", "ł"].map(letter => letter.repeat(166)).join("\n")
    tab = editor.open_tab("/desk/1")
    tab.type("Cemetery note", longest)
    tab.click("Save note")
    expect longest.char_count() == 500 and note_on(editor, 2) == longest

    tab.type("Cemetery note", "{longest}.")
    tab.click("Save note")
    expect tab.texts(css(".field-error")) == ["Keep the note to 500 characters."]
    expect note_on(editor, 2) == longest

    tab.type("Cemetery note", blank)
    tab.click("Save note")
    expect note_on(editor, 2) is none and tab.value("Cemetery note") == ""
  })
}

test "an editor's save is stopped if another has changed the note, and their typing stays"
    with scenarios, test_tabs {
  has_heard = each(true, false)
  play(() => {
    (_, editor) = three_graves()
    (first, second) = (editor.open_tab("/desk/1"), invited("ewa", :editor).0.open_tab("/desk/2"))
    second.type("Cemetery note", "Ring first.")
    if not has_heard { second.set_network(:offline) }
    first.type("Cemetery note", open_all_day)
    first.click("Save note")
    if has_heard { wait(15s) }
    second.set_network(:ok)
    second.click("Save note")
    wait(15s)
    expect second.value("Cemetery note") == "Ring first."
    expect second.has_text(css(".note-form"), open_all_day)
    expect note_on(editor, 1) == open_all_day
  })
}

test "of two editors who save a note at once, only one succeeds" with scenarios {
  play(() => {
    editors = [three_graves().1, invited("ewa", :editor).0]
    notes: List<CemeteryNote> = [open_all_day, "Ring first."]
    simulate(only: [], () => {
      replies = tasks.map_index(2, i => {
        editors[i].post_call(Server.cemeteries.save_note(tarnow, Edit.of(locked, notes[i])))
      })

      expect replies.count(reply => reply.status() == 200) == 1
      expect note_on(editors[0], 2) == notes[if replies[0].status() == 200 { 0 } else { 1 }]
    })
  })
}

test "what was typed for one cemetery is never saved for the one that the inquiry moves to"
    with scenarios, test_tabs {
  has_heard = each(true, false)
  play(() => {
    (_, editor) = three_graves()
    tab = invited("ewa", :editor).0.open_tab("/desk/1")
    tab.type("Cemetery note", open_all_day)
    if not has_heard { tab.set_network(:offline) }
    request_visit(editor, 1, cemetery: rakowicki)
    if has_heard { wait(15s) }
    tab.set_network(:ok)
    tab.click("Save note")
    expect note_on(editor, 3) is none
    expect note_on(editor, 2) == open_all_day or tab.has_text(css("body"), "“{open_all_day}”")
  })
}

test "saving a note doesn't stop an answer that's being written" with scenarios, test_tabs {
  play(() => {
    (ann, editor) = three_graves()
    read_stone(volunteer("bo"), 1, "WIŚNIE????", died: "1912")
    tab = editor.open_tab("/desk/1")
    tab.click(role(:radio, "Possible"))
    tab.type("Message to the family", "It may be her.")
    tab.type("Cemetery note", open_all_day)
    tab.click("Save note")
    tab.click("Send answer")
    tab.click("Send")
    expect ann.send(Server.inquiries.one(1)).outcome?.answer.message == "It may be her."
  })
}

test "only an editor can save or clear a note" with scenarios {
  note = each<CemeteryNote>(open_all_day, "")
  play(() => {
    (ann, editor) = three_graves()
    saving = Server.cemeteries.save_note(tarnow, Edit.of(locked, note))
    for other in [ann, volunteer("bo")] {
      expect other.send(saving) fails e and e.kind is :forbidden
    }

    expect anonymous().send(saving) fails e and e.kind is :signed_out
    expect note_on(editor, 1) == locked
  })
}

test "a note can be changed from a closed inquiry, which stays as it was"
    with scenarios, test_tabs {
  is_answered = each(true, false)
  play(() => {
    (ann, editor) = three_graves()
    read_stone(volunteer("bo"), 1, "WIŚNIEWSKA", died: "1912")
    if is_answered { answer(editor, 1, :confirmed) } else { ann.send(Server.inquiries.withdraw(1)) }
    before = editor.send(Server.desk.one(1))
    tab = editor.open_tab("/desk/1")
    tab.type("Cemetery note", open_all_day)
    tab.click("Save note")
    expect editor.send(Server.desk.one(1)) == desk.Case { ..before, cemetery_note: open_all_day }
  })
}

// ## What volunteers and families see

// Returns the note's heading and its text, or nothing if the grave has neither.
fn about(tab: BrowserTab, number: Int) -> List<Text> {
  tab.visit("/graves/{number}")
  expect tab.is_visible("What can you read?")
  tab.texts(css("#cemetery-note > *"))
}

const heading = "About this cemetery"

test "each grave shows its own cemetery's note, before and after a restart"
    with scenarios, test_tabs {
  restarts = each(false, true)
  play(() => {
    ((_, editor), bo) = (three_graves(), volunteer("bo"))
    if restarts {
      kill()
      start([])
    }

    tab = bo.open_tab("/")
    expect about(tab, 1) == [heading, locked] and about(tab, 2) == [heading, locked]
    expect tab.texts(css("main h2")) == [heading, "What can you read?"]
    expect about(tab, 3).is_empty() and not tab.is_visible(heading)
    expect editor.open_tab("/desk/2").value("Cemetery note") == locked
  })
}

test "a later grave shows the note of the cemetery that the editor named"
    with scenarios, test_tabs {
  play(() => {
    (ann, editor) = three_graves()
    asking = TypedRequest { ..asking_for("Wiśniewska", 1912), cemetery: "the old cemetery" }
    request_visit(editor, ann.send(Server.inquiries.ask(asking)), cemetery: tarnow)
    request_visit(
      editor,
      ann.send(Server.inquiries.ask(asking)),
      cemetery: "Stary Cmentarz, Tarnow",
    )
    tab = volunteer("bo").open_tab("/")
    expect about(tab, 4) == [heading, locked] and about(tab, 5).is_empty()
  })
}

test "a volunteer who is typing sees a changed note, and saves at the first try"
    with scenarios, test_tabs {
  note = each<CemeteryNote>(open_all_day, "")
  reloads = each(false, true)
  play(() => {
    ((_, editor), bo) = (three_graves(), volunteer("bo"))
    read_stone(bo, 1, "WIŚNIE????", died: "1912")
    tab = volunteer("cy").open_tab("/graves/1")
    tab.type("Surname", "????IEWSKA")
    tab.type("Year of death", "1912")
    write_note(editor, 1, note)
    if reloads { tab.reload() } else { wait(15s) }
    expect tab.texts(css("#cemetery-note p")).join("") == note
    expect tab.is_visible(heading) == (note != "")
    expect tab.value("Surname") == "????IEWSKA" and tab.value("Year of death") == "1912"

    tab.click("Save my reading")
    tab.click("Save")
    expect editor.send(Server.desk.one(1)).visits.size == 1
    expect listed(editor, 1) == (some(Fit.matches), 2)
    for field in [tab, bo.open_tab("/graves/1")] {
      expect field.has_text(css("main"), "Your reading is saved") and not field.is_visible(heading)
    }
  })
}

test "a grave that moves to another cemetery shows only that one's note" with scenarios, test_tabs {
  play(() => {
    ((_, editor), bo) = (three_graves(), volunteer("bo"))
    read_stone(bo, 1, "WIŚNIE????", died: "1912")
    write_note(editor, 3, "Use the north gate.")
    request_visit(editor, 1, cemetery: rakowicki, destination: :different_grave)
    tab = bo.open_tab("/")
    expect about(tab, 1) == [heading, "Use the north gate."] and about(tab, 2) == [heading, locked]
    expect note_on(editor, 1) == "Use the north gate."
  })
}

test "a note is plain text, and keeps its line breaks" with scenarios, test_tabs {
  play(() => {
    ((_, editor), bo) = (three_graves(), volunteer("bo"))
    write_note(editor, 1, "<b>Gate</b>\n\nKey")
    expect bo.send(Server.visits.one(1)).cemetery_note == "<b>Gate</b>\n\nKey"
    expect bo.open_tab("/graves/1").texts(css("#cemetery-note .prose")) == ["<b>Gate</b> Key"]
  })
}

test "a family isn't sent the note, before or after their answer" with scenarios, test_tabs {
  play(() => {
    (ann, editor) = three_graves()
    tab = ann.open_tab("/inquiries/1")
    read_stone(volunteer("bo"), 1, "WIŚNIEWSKA", died: "1912")
    answer(editor, 1, :confirmed)
    tab.reload()
    expect tab.texts(css("#answer .badge")) == ["Confirmed"]
    expect not tab.received_text().contains(locked)
  })
}

// ## Reading blind

fn ask_for_kowalski(family: TestClient) -> Int {
  asking = asking_for("Schmidt", 1850, other_spellings: ["Kowalski"], give_or_take: 2)
  family.send(Server.inquiries.ask(asking))
}

test "a note can't have a spelling or a year of any inquiry that's with volunteers there"
    with scenarios, test_tabs {
  word = each("Schmidt", "Kowalskich", "1852")
  play(() => {
    (ann, editor) = three_graves()
    request_visit(editor, ask_for_kowalski(ann), cemetery: "STARY CMENTARZ, TARNÓW")
    note = CemeteryNote("For the key, say {word}.")
    tab = editor.open_tab("/desk/1")
    tab.type("Cemetery note", note)
    tab.click("Save note")
    expect tab.texts(css(".note-form .form-error")) == [
      "“{word}” would tell volunteers what the family hopes to find in inquiry no. 4. Put it another way.",
    ]
    expect tab.value("Cemetery note") == note and note_on(editor, 1) == locked

    write_note(editor, 3, note)
    ann.send(Server.inquiries.withdraw(4))
    tab.click("Save note")
    expect note_on(editor, 1) == note
  })
}

test "volunteers aren't sent to a note that has the name, until the editor rewords it"
    with scenarios, test_tabs {
  play(() => {
    (ann, editor) = three_graves()
    write_note(editor, 3, "Mr Kowalski has the key.")
    request_visit(editor, 3, cemetery: tarnow)  // No inquiry is left at Rakowicki.
    tab = editor.open_tab("/desk/{ask_for_kowalski(ann)}")
    tab.type("Cemetery and town", rakowicki)
    tab.click(role(:button, "Send volunteers"))
    expect tab.texts(css(".form-error")) == [
      "“Kowalski” in that cemetery's note would tell volunteers what the family hopes to find. Reword the note below, and then send them.",
    ]
    expect ann.send(Server.inquiries.one(4)).stage is :received
    expect tab.value("Cemetery note") == "Mr Kowalski has the key."

    tab.type("Cemetery note", "The sexton has the key.")
    tab.click("Save note")
    tab.click(role(:button, "Send volunteers"))
    expect ann.send(Server.inquiries.one(4)).stage is :visiting
    expect tab.value("Cemetery note") == "The sexton has the key."
  })
}

test "a correction or another visit can't bring a grave to a note that has its year"
    with scenarios {
  was_read = each(false, true)
  play(() => {
    (ann, editor) = three_graves()
    write_note(editor, 3, "The gate's code is 1848.")
    request_visit(editor, ask_for_kowalski(ann), cemetery: tarnow)
    if was_read { read_stone(volunteer("bo"), 4, "KOW?????") }
    expect request_visit(editor, 4, cemetery: rakowicki) fails e
      and "{e}".contains("“1848” in that cemetery's note")
    expect note_on(editor, 4) == locked
  })
}

test "a note that has a name races the volunteers who'd look for it, and only one is saved"
    with scenarios {
  note_goes = each(0, 1)
  play(() => {
    ((ann, editor), (ewa, _)) = (three_graves(), invited("ewa", :editor))
    seen = as_seen(editor, ask_for_kowalski(ann))
    sending = Server.desk.send_volunteers(seen, brief_with(""), :same_stone)
    saving = Server.cemeteries.save_note(tarnow, Edit.of(locked, "Mr Kowalski has the key."))
    simulate(only: [], () => {
      replies = tasks.map_index(2, i => if i == note_goes {
        ewa.post_call(saving)
      } else {
        editor.post_call(sending)
      })

      expect replies.map(reply => reply.status()).sorted() == [200, 400]
    })
  })
}
