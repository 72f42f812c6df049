// Starts today's server on what an earlier release saved.
import test_tabs { css }
import server/scenarios { run_command, start }
import ../share/lettering { Surname, Year }
import ../share/request { LifeEvent, Plot }
import ./desk
import ./helpers { answer, brief_with, carving, expect_unsupported, request_visit, signed_in }
import ./inquiries
import ./main

// That release's visits had no destination, and it had no rule about "Not a match".
data EarlierVisit { brief: Brief, requested_at: Moment }

// Its requests had one spelling and an exact year.
data EarlierHope { surname: Surname, event: LifeEvent, year: Year }
data EarlierRequest { hope: EarlierHope, cemetery: Cemetery, plot: Plot, message: Prose }
data EarlierAsked { request: EarlierRequest, at: Moment }
data EarlierAnswer { finding: Finding, message: Prose, editor_id: Text, at: Moment }

type EarlierState {
  names: store.Table<Text, UserName> = store.Table(),
  requests: store.Table<Int, Private<EarlierAsked>> = store.Table(),
  inquiries: store.Table<Int, Inquiry> = store.Table(),
  visits: store.Table<(Int, Int), EarlierVisit> = store.Table(),
  readings: store.Table<ReadingKey, Private<Reading>> = store.Table(),
  answers: store.Table<Int, Private<EarlierAnswer>> = store.Table(),
}

EarlierState is store.Tables

EarlierState is saved_state.Stored {
  keeps_members = true
  keeps_jobs = true

  fn rules(_before: EarlierState, _after: EarlierState, edit _tx: saved_state.Tx) {}
}

const earlier_database = saved_state.Database<EarlierState>.new()

fn add_earlier_rows(edit db: EarlierState, admin_id: Str) {
  at = Moment.epoch()
  db.names.insert(admin_id, "Admin")
  for (number, surname, year) in [
    (1, "Nowak", 1912),
    (2, "Nowak", 1912),
    (3, "\u{2bc}", 1912),
    (4, "Nowak", 1912),
    (5, "Łukasiewicz", 1887),
    (6, "Ковальск\u{69}й", 1912),
    (7, "Ковальскій", 1912),
  ] {
    hope = EarlierHope { surname: Surname(surname), event: :died, year }
    request = EarlierRequest { hope, cemetery: "Tarnów", plot: "", message: "" }
    db.requests.insert(number, Private(admin_id, EarlierAsked { request, at }))
  }

  for (number, visit, inscription) in [
    (1, 1, carving("NOWAK", died: "????")),
    (1, 2, carving("?????", died: "1912")),
    (2, 1, carving("NOWA?", died: "1912")),
    (4, 1, carving("NOWAK", died: "1912")),
    (5, 1, carving("ŁUKASIEWICZOWA", died: "1887")),
    (6, 1, carving("КОВАЛЬСК\u{49}Й", died: "1912")),
    (7, 1, carving("КОВАЛЬСК\u{49}Й", died: "1912")),
  ] {
    brief = Brief { ..brief_with(""), plot: "Section {visit}" }
    db.visits.insert((number, visit), EarlierVisit { brief, requested_at: at })
    db.readings.insert((number, visit, "bo"), Private("bo", Reading {
      inscription,
      remarks: "",
      at,
    }))
  }

  db.inquiries.insert(1, Inquiry { stage: :visiting, visit: 2, changed_at: at })
  db.inquiries.insert(3, Inquiry { stage: :received, changed_at: at })
  for number in 5..=7 {
    db.inquiries.insert(number, Inquiry { stage: :visiting, visit: 1, changed_at: at })
  }

  for (number, finding) in [(2, Finding.different), (4, Finding.confirmed)] {
    db.inquiries.insert(number, Inquiry { stage: :answered, visit: 1, changed_at: at })
    sent = EarlierAnswer { finding, message: "", editor_id: admin_id, at }
    db.answers.insert(number, Private(admin_id, sent))
  }
}

fn earlier_main() {
  with saved_state.Store = earlier_database.open(store_options) {
    members.add_admin_from_env_with(
      "ADMIN_EMAIL",
      "ADMIN_PASSWORD",
      earlier_database,
      Role.admin.rank,
      (draft, admin) => add_earlier_rows(edit draft.state, admin.id),
    )
  }
}

fn either_build() -> u8 {
  if Env.get("BUILD") == "new" { return main.main() }
  earlier_main() catch _ { return 1 }
  0
}

fn after_an_upgrade(scene: fn()) {
  settings: [Str] = ["ADMIN_EMAIL=admin@example.com", "ADMIN_PASSWORD=a-password", "DATA=data"]
  scenarios.run(either_build, autostart: false, settings: settings, () => {
    _ = run_command("")
    start(["BUILD=new"])
    scene()
  })
}

test "visits that were already saved are to the same stone, and answers stay as they were"
    with scenarios, test_tabs {
  after_an_upgrade(() => {
    tab = signed_in("admin").open_tab("/desk/1")
    expect tab.texts(css("#verdict h2")) == ["The reading matches in full"]
    expect tab.texts(css("figcaption")) == ["From 2 readings"]
    expect tab.has_text(css("#places"), "The place was changed between visits.")

    tab.visit("/inquiries/2")
    expect tab.texts(css("#answer .badge")) == ["Not a match"]
    tab.visit("/inquiries/3")
    expect tab.texts(css("h1")) == ["\u{2bc}, died 1912"]
    tab.visit("/inquiries/4")
    expect tab.texts(css("#answer .badge")) == ["Confirmed"]
    expect tab.texts(css("#answer h2")) == ["The stone has NOWAK and 1912."]
  })
}

test "an inquiry that was already saved has one spelling and an exact year, and keeps its fit"
    with scenarios, test_tabs {
  after_an_upgrade(() => {
    editor = signed_in("admin")
    hope = editor.send(Server.desk.one(5)).request.hope
    expect hope.spellings() == ["Łukasiewicz"] and hope.years() == [1887]
    tab = editor.open_tab("/desk/5")
    expect tab.texts(css("#verdict h2")) == ["The reading doesn't fit"]
    expect tab.texts(css(".near-miss"))
      == ["A near miss: Łukasiewiczowa (a wife or widow) would match, but wasn't asked for."]
    expect_unsupported(editor, 5, :confirmed)
  })
}

test "a spelling and a reading that mix alphabets keep their fit, and can still be answered"
    with scenarios, test_tabs {
  (number, headline, finding) = each(
    (6, "The reading matches in full", Finding.confirmed),
    (7, "The reading doesn't fit", Finding.different),
  )

  after_an_upgrade(() => {
    editor = signed_in("admin")
    expect editor.open_tab("/desk/{number}").texts(css("#verdict h2")) == [headline]
    request_visit(editor, number)
    answer(editor, number, finding)
    expect editor.send(Server.inquiries.one(number)).outcome?.answer.finding == finding
  })
}

test "data that was already saved opens with no notes, and can be given one"
    with scenarios, test_tabs {
  after_an_upgrade(() => {
    tab = signed_in("admin").open_tab("/desk/1")
    expect tab.value("Cemetery note") == ""
    tab.type("Cemetery note", "Ring first.")
    tab.click("Save note")
    tab.visit("/desk/4")
    expect tab.value("Cemetery note") == "Ring first."
  })
}
