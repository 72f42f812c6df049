// What happens to a form that's open while someone else changes what it rests on.
import test_tabs { BrowserTab, css, role }
import server/scenarios { TestClient, becomes_true, wait }
import ../share/brief { Brief }
import ../share/request { Prose }
import ./desk
import ./helpers {
  as_seen, asking_for, brief_with, carving, errand, grave_to_visit, invited, joined, play,
  read_stone, request_visit, sign_in_by_form, signed_in, surnames_shown, volunteer,
}
import ./inquiries
import ./people
import ./visits

fn was_stopped(tab: BrowserTab) -> Bool { tab.has_text(css("body"), "has changed since") }

// ## What the server refuses

test "a reading is refused if the directions have changed, or the inquiry has closed"
    with scenarios {
  play(() => {
    (ann, bo) = (joined("ann"), volunteer("bo"))
    number = grave_to_visit(ann)
    saving = Server.visits.save_reading(errand(bo, number), carving("NOWAK"), "")
    request_visit(signed_in("admin"), number, directions: "The other gate")
    expect bo.send(saving) fails e and e.code == "changed_elsewhere"
    ann.send(Server.inquiries.withdraw(number))
    expect bo.send(saving) fails e and e.message == "This grave isn't waiting for a visit."
  })
}

test "an editor can't overwrite directions that they haven't seen" with scenarios {
  play(() => {
    (number, editor) = (grave_to_visit(joined("ann")), signed_in("admin"))
    stale = as_seen(editor, number)
    request_visit(invited("ewa", :editor).0, number, directions: "By the gate")
    expect editor.send(
      Server.desk.send_volunteers(stale, brief_with("By the wall"), :same_stone)
    ) fails e and e.code == "changed_elsewhere"
    expect editor.send(Server.desk.one(number)).visits.map(it => it.brief.directions)
      == ["By the gate"]
  })
}

test "an editor can't decide without having seen a corrected choice" with scenarios {
  play(() => {
    (number, editor) = (grave_to_visit(joined("ann")), signed_in("admin"))
    read_stone(volunteer("bo"), number, "NOW??")
    request_visit(editor, number)
    stale = as_seen(editor, number)
    request_visit(invited("ewa", :editor).0, number, destination: :different_grave)
    expect editor.send(Server.desk.answer(stale, :unreadable, "")) fails e
      and e.code == "changed_elsewhere"
    expect editor.send(Server.desk.send_volunteers(stale, brief_with(""), :same_stone)) fails e
      and e.code == "changed_elsewhere"
  })
}

// ## A screen that's left open

test "an editor is stopped once if a reading comes in as they write" with scenarios, test_tabs {
  play(() => {
    (ann, cy) = (joined("ann"), volunteer("cy"))
    number = grave_to_visit(ann)
    read_stone(volunteer("bo"), number, "NOW??")
    tab = signed_in("admin").open_tab("/desk/{number}")
    tab.click(role(:radio, "Possible"))
    tab.type("Message to the family", "It may be him.")
    read_stone(cy, number, "???I?")
    expect becomes_true(15s, () => tab.is_visible("The reading doesn't fit"))

    tab.click("Send answer")
    tab.click("Send")
    expect tab.has_text(css("body"), "has changed since")
    expect ann.send(Server.inquiries.one(number)).outcome is none
    expect tab.value("Message to the family") == "It may be him."
    tab.click("Send answer")
    tab.click("Send")
    expect ann.send(Server.inquiries.one(number)).stage is :answered
  })
}

test "an editor asks for another visit, and the volunteer's form comes back"
    with scenarios, test_tabs {
  play(() => {
    (number, bo) = (grave_to_visit(joined("ann")), volunteer("bo"))
    read_stone(bo, number, "NOW??")
    (field, office) =
      (bo.open_tab("/graves/{number}"), signed_in("admin").open_tab("/desk/{number}"))
    expect field.texts(css(".reading")) == ["You N O W ? ?"]
    office.click(role(:tab, "Ask for another visit"))
    office.type("Directions", "Try a torch at dusk.")
    office.click(role(:button, "Ask for another visit"))
    expect office.texts(css("header .status")) == ["Awaiting a visit"]

    expect becomes_true(15s, () => field.is_visible("Try a torch at dusk."))
    expect field.count(css(".reading")) == 0
    field.type("Surname", "???ak")
    field.click("Save my reading")
    field.click("Save")
    expect field.texts(css(".reading")) == ["You N O W ? ?", "You, again ? ? ? A K"]
  })
}

test "a volunteer is told if the inquiry closes while they're at the grave"
    with scenarios, test_tabs {
  play(() => {
    ann = joined("ann")
    tab = volunteer("bo").open_tab("/graves/{grave_to_visit(ann)}")
    tab.type("Surname", "NOW??")
    ann.send(Server.inquiries.withdraw(1))
    expect becomes_true(15s, () => tab.is_visible("This grave isn't waiting for a visit."))
  })
}

// ## Coming back to a form

test "what was typed at one grave isn't put back in the form for another"
    with scenarios, test_tabs {
  play(() => {
    (number, editor) = (grave_to_visit(joined("ann")), signed_in("admin"))
    tab = volunteer("bo").open_tab("/graves/{number}")
    tab.type("Surname", "NOW??")
    tab.reload()
    expect tab.value("Surname") == "NOW??"

    request_visit(editor, number, directions: "Not that one, but the next")
    tab.reload()
    expect tab.value("Surname") == "" and tab.has_text(css("body"), "You had typed: “NOW??”")
  })
}

type Comeback = stays | reloads | opens_again | goes_back

test "however a volunteer comes back to changed directions, one press doesn't save what they'd typed"
    with scenarios, test_tabs {
  set_time_limit(2m)
  (comeback, has_heard) = (each(Comeback.all), each(false, true))
  first = brief_with("")
  second = each(
    Brief { ..first, cemetery: "Powązki" },
    Brief { ..first, plot: "Section 9" },
    brief_with("The next one"),
  )

  play(() => {
    (number, bo, editor) = (grave_to_visit(joined("ann")), volunteer("bo"), signed_in("admin"))
    var tab = bo.open_tab("/graves/{number}")
    tab.type("Surname", "NOW??")
    if comeback is :goes_back { tab.click("Graves") }
    if not has_heard { tab.set_network(:offline) }
    _ = editor.send(Server.desk.send_volunteers(as_seen(editor, number), second, :same_stone))
    wait(20s)
    tab.set_network(:ok)
    match comeback {
      :stays => {}
      :reloads => tab.reload()
      :opens_again => {
        tab.close()
        tab = bo.open_tab("/graves/{number}")
      }
      :goes_back => tab.back()
    }

    wait(20s)
    expect tab.value("Surname") == "NOW??" or tab.has_text(css("body"), "“NOW??”")
    tab.click("Save my reading")
    if tab.is_visible(role(:button, "Save")) { tab.click("Save") }
    expect surnames_shown(bo, number).is_empty()
  })
}

// ## Signing in again

fn disable_and_enable(id: Text) {
  admin = signed_in("admin")
  for is_disabled in [true, false] { admin.send(Server.people.set_disabled(id, is_disabled)) }
}

fn end_session(tab: BrowserTab, id: Text) {
  disable_and_enable(id)
  expect becomes_true(1m, () => tab.is_visible("Your session has ended."))
}

test "after signing in again, a reading of one grave isn't saved for another"
    with scenarios, test_tabs {
  moves = each(true, false)
  play(() => {
    (editor, (bo, bo_id)) = (signed_in("admin"), invited("bo", :volunteer))
    number = joined("ann").send(Server.inquiries.ask(asking_for("Nowak", 1912)))
    request_visit(editor, number, plot: "Grave 7")
    read_stone(volunteer("cy"), number, "Z????????")
    tab = bo.open_tab("/graves/{number}")
    tab.type("Surname", "ZIELIŃSKI")
    tab.type("Year of death", "1887")
    end_session(tab, bo_id)
    if moves {
      request_visit(editor, number, plot: "Grave 9", destination: :different_grave)
    }

    sign_in_by_form(tab, "bo", "a-password")

    if moves {
      tab.click("Save my reading")
      tab.click("Save")
      expect editor.send(Server.desk.one(number)).readings.is_empty() and was_stopped(tab)
      expect tab.value("Surname") == "ZIELIŃSKI" and tab.value("Year of death") == "1887"
    }

    tab.click("Save my reading")
    tab.click("Save")
    expect editor.send(Server.desk.one(number)).readings.map(it => it.reader).join(" ")
      == if moves { "bo" } else { "cy bo" }
  })
}

test "after signing in again, an editor doesn't overwrite another's directions"
    with scenarios, test_tabs {
  play(() => {
    (number, admin, (eva, eva_id)) =
      (grave_to_visit(joined("ann")), signed_in("admin"), invited("eva", :editor))
    tab = eva.open_tab("/desk/{number}")
    tab.type("Directions", "Take a torch")
    end_session(tab, eva_id)
    request_visit(admin, number, directions: "Behind the oak")
    sign_in_by_form(tab, "eva", "a-password")

    tab.click(role(:button, "Correct the directions"))
    expect as_seen(admin, number).value.brief?.directions == "Behind the oak"
    expect was_stopped(tab) and tab.value("Directions") == "Take a torch"
  })
}

test "after signing in again, an editor doesn't confirm past a new reading"
    with scenarios, test_tabs {
  play(() => {
    (number, admin, (eva, eva_id)) =
      (grave_to_visit(joined("ann")), signed_in("admin"), invited("eva", :editor))
    read_stone(volunteer("bo"), number, "NOWAK", died: "1912")
    tab = eva.open_tab("/desk/{number}")
    tab.click(role(:radio, "Confirmed"))
    end_session(tab, eva_id)
    read_stone(volunteer("cy"), number, "?????")
    sign_in_by_form(tab, "eva", "a-password")

    tab.click("Send answer")
    tab.click("Send")
    expect as_seen(admin, number).value.stage is :visiting and was_stopped(tab)
    tab.click("Send answer")
    tab.click("Send")
    expect admin.send(Server.desk.one(number)).answer?.finding == :confirmed
  })
}

// ## Any form, any change, and any way for the page to hear of it

table Form   | field: Str              | typed: Str     | accept: Str? {
  reading    | "Surname"               | "NOW??"        | "Save"
  directions | "Directions"            | "Take a torch" | none
  answer     | "Message to the family" | "It's gone."   | "Send"
}

// Bo opens the form and fills it in. Returns the tab, and Bo's id.
fn Form.open(self, number: Int) -> (BrowserTab, Text) {
  (bo, id) = invited("bo", if self is :reading { :volunteer } else { :editor })
  tab = bo.open_tab(if self is :reading { "/graves/{number}" } else { "/desk/{number}" })
  @fill_in(tab)
  (tab, id)
}

fn Form.fill_in(self, tab: BrowserTab) {
  if self is :answer {
    tab.click(role(:tab, "Answer the family"))
    tab.click(role(:radio, "Couldn't be read"))
  }

  tab.type(@field, @typed)
}

fn Form.press_save(self, tab: BrowserTab) {
  tab.click(match self {
    :reading => css("#reading .primary")
    :directions => css("form:has([name=directions]) .primary")
    :answer => "Send answer"
  })

  if @accept is some(label) { tab.click(label) }
  reconnect(tab)
}

// A save that was pressed offline is then sent, before the page has heard any news.
fn reconnect(tab: BrowserTab) {
  tab.set_network(:ok)
  wait(10s)
}

fn Form.is_saved(self, editor: TestClient) -> Bool {
  case = editor.send(Server.desk.one(1))
  match self {
    :reading => case.readings.any(it => it.inscription.surname == @typed)
    :directions => case.standing.brief?.directions == @typed
    :answer => case.answer is not none
  }
}

fn Form.expect_one_stop(self, tab: BrowserTab, editor: TestClient) {
  @press_save(tab)
  expect not @is_saved(editor)
  expect was_stopped(tab) and tab.value(@field) == @typed
  @press_save(tab)
  expect @is_saved(editor)
}

type Change = nothing | directions | new_reading | new_visit

fn Change.make(self, editor: TestClient) {
  if self is :directions { request_visit(editor, 1, directions: "Behind the oak") }
  if self is :new_reading | :new_visit { read_stone(volunteer("cy"), 1, "?????") }
  if self is :new_visit {
    request_visit(editor, 1, plot: "Grave 9", destination: :different_grave)
  }
}

// One volunteer's reading doesn't rest on another's.
table Form.rests_on(self, change: Change) -> Bool {
  _        | :nothing     => false
  :reading | :new_reading => false
  _        | _            => true
}

type News =
  | arrives
  | comes_with_the_save
  | comes_with_a_sign_in
  | arrives_before_a_sign_in
  | comes_with_a_sign_in_after_a_press
  | comes_with_a_saved_note

test "a save is stopped once if what it rests on has changed, and otherwise not at all"
    with scenarios, test_tabs {
  set_time_limit(3m)
  (form, change, news) = (each(Form.all), each(Change.all), each(News.all))
  if form is :reading and news is :comes_with_a_saved_note { return }
  play(() => {
    (number, admin) = (grave_to_visit(joined("ann")), signed_in("admin"))
    (tab, id) = form.open(number)
    match news {
      :arrives | :arrives_before_a_sign_in => {}
      :comes_with_a_sign_in => end_session(tab, id)
      else => tab.set_network(:offline)
    }

    change.make(admin)
    wait(15s)
    if news is :arrives_before_a_sign_in { end_session(tab, id) }
    if news is :comes_with_a_sign_in_after_a_press { disable_and_enable(id) }
    if news is :comes_with_a_saved_note {
      tab.type("Cemetery note", "Ring first.")
      tab.click("Save note")
      reconnect(tab)
    }

    if news is :comes_with_a_sign_in_after_a_press { form.press_save(tab) }
    if news is not :arrives | :comes_with_the_save | :comes_with_a_saved_note {
      sign_in_by_form(tab, "bo", "a-password")
    }

    if form.rests_on(change) { return form.expect_one_stop(tab, admin) }
    form.press_save(tab)
    expect form.is_saved(admin)
  })
}

// They may have followed the directions that were shown in between.
test "a change that was shown stops a save, even if it has been undone" with scenarios, test_tabs {
  form = each(Form.all)
  play(() => {
    (number, admin) = (grave_to_visit(joined("ann")), signed_in("admin"))
    tab = form.open(number).0
    for directions in ["Behind the oak", ""] {
      request_visit(admin, number, directions: Prose(directions))
      wait(15s)
    }

    form.expect_one_stop(tab, admin)
  })
}

test "an editor's own directions don't stop their next save, but what follows them does"
    with scenarios, test_tabs {
  (form, change) = (each(Form.directions, Form.answer), each(Change.all))
  play(() => {
    (number, admin) = (grave_to_visit(joined("ann")), signed_in("admin"))
    tab = form.open(number).0
    tab.click(role(:tab, "Correct the directions"))
    tab.type("Directions", "By the wall")
    tab.set_network(:late_reply(3s))
    tab.click(role(:button, "Correct the directions"))
    expect becomes_true(2s, () => as_seen(admin, number).value.brief?.directions == "By the wall")
    change.make(admin)
    wait(15s)

    form.fill_in(tab)
    if form.rests_on(change) { return form.expect_one_stop(tab, admin) }
    form.press_save(tab)
    expect form.is_saved(admin)
  })
}
