// These tests break each rule on purpose. The mutations never do, so nothing else would notice if a
// rule were weakened or removed.
import server/private_rows { Private }
import server/saved_state
import ../share/brief { Brief }
import ../share/cemetery { CemeteryNote }
import ../share/finding { Finding }
import ../share/lettering { NameLine, Surname }
import ../share/request { Hope, Prose, Request }
import ../share/stage { Stage }
import ./helpers { brief_with, carving }
import ./state { Answer, Asked, Inquiry, Reading, Visit }

const nowak = Hope { surname: "Nowak", event: :died, year: 1912 }

fn request_by(family: Str, hope: Hope = nowak, at: Moment = Moment.epoch()) -> Private<Asked> {
  request = Request { hope, cemetery: "Tarnów", plot: "", message: "" }
  Private(family, Asked { request, at })
}

fn at_stage(stage: Stage, visit: Int = 1) -> Inquiry {
  Inquiry { stage, visit, changed_at: Moment.epoch() }
}

fn reading_by(reader: Str, surname: NameLine = "NOWA?") -> Private<Reading> {
  Private(reader, Reading {
    inscription: carving(surname, died: "1912"),
    remarks: "",
    at: Moment.epoch(),
  })
}

fn answer_to(family: Str, finding: Finding, named: Match? = none) -> Private<Answer> {
  Private(family, Answer { finding, message: "", editor_id: "ewa", at: Moment.epoch(), named })
}

// Ann has asked four times about a Nowak who died in 1912. Bo has read most of the first stone, and
// Ida was an editor when that inquiry came in. Ann has withdrawn the second. Bo has read all of the
// third, and its second visit has no reading yet. The fourth was answered without a visit.
fn sample_state() -> State {
  var db = State {}
  for number in 1..=4 { db.requests.insert(number, request_by("ann")) }
  db.inquiries.insert(1, at_stage(:visiting))
  db.inquiries.insert(2, at_stage(:withdrawn))
  db.inquiries.insert(3, at_stage(:visiting, visit: 2))
  db.inquiries.insert(4, at_stage(:answered, visit: 0))
  db.answers.insert(4, answer_to("ann", :unreadable))
  for key in [(1, 1), (2, 1), (3, 1), (3, 2)] { db.visits.insert(key, visit_with("")) }
  db.readings.insert((1, 1, "bo"), reading_by("bo"))
  db.readings.insert((3, 1, "bo"), reading_by("bo", surname: "NOWAK"))
  db.former_editors.insert("ida", 1)
  db.cemetery_notes.insert("powązki", "Use the north gate.")
  db
}

// Returns the name of the first rule that a change breaks, or none if it's allowed. The tests ask
// for that name, so that one rule can't cover for another that has stopped working.
fn broken_by(user_id: Str, role: Role, make_edit: fn(edit State)) -> Text? {
  broken_from(sample_state(), user_id, role, make_edit)
}

fn broken_from(before: State, user_id: Str, role: Role, make_edit: fn(edit State)) -> Text? {
  var after = copy before, tx = saved_state.fake_tx(user_id, Moment.epoch(), role.rank)
  make_edit(edit after)
  saved_state.run_rules(before, after, edit tx)
  tx.broken_rule.map(error => Text(error.text()))
}

test "only an editor can set someone else's name" {
  rule = "only an editor can set someone else's name"
  expect broken_by("ann", :family, db => db.names.put("ann", "Ann")) is none
  expect broken_by("bo", :volunteer, db => db.names.put("ann", "Ann")) == rule
  expect broken_by("ewa", :editor, db => db.names.put("ann", "Ann")) is none
}

test "a request is in its family's name, and never changes" {
  rule = "a request is in its family's name, and never changes"
  expect broken_by("bo", :family, db => db.requests.put(5, request_by("bo"))) is none
  expect broken_by("bo", :admin, db => db.requests.put(5, request_by("ann"))) == rule
  changed = request_by("ann", hope: Hope { ..nowak, year: 1913 })
  expect broken_by("ann", :admin, db => db.requests.put(1, changed)) == rule
  expect broken_by("ann", :admin, db => db.requests.remove(1)) == rule
}

test "nobody can add a spelling or widen the range of a request" {
  rule = "a request is in its family's name, and never changes"
  wider = each(Hope { ..nowak, other_spellings: ["Nowal"] }, Hope { ..nowak, give_or_take: 1 })
  changed = request_by("ann", hope: wider)
  expect broken_by("ann", :admin, db => db.requests.put(1, changed)) == rule
}

test "no word of a new spelling or reading mixes Latin and Cyrillic" {
  rule = "no word of a new spelling or reading mixes Latin and Cyrillic"
  mixed = "Now\u{430}k"  // with a Cyrillic а
  for hope in [
    Hope { ..nowak, surname: Surname(mixed) },
    Hope { ..nowak, other_spellings: ["Новак", Surname(mixed)] },
  ] {
    asked = request_by("bo", hope: hope)
    expect broken_by("bo", :family, db => db.requests.put(5, asked)) == rule
  }

  reading = reading_by("cy", surname: NameLine(mixed))
  expect broken_by("cy", :volunteer, db => db.readings.put((1, 1, "cy"), reading)) == rule
}

test "inquiries are numbered in order" {
  rule = "inquiries are numbered in order"
  expect broken_by("bo", :family, db => db.requests.put(each(0, 6), request_by("bo"))) == rule
}

test "an account can only ask so often in a day" {
  rule = "an account can only ask so often in a day"
  var busy = sample_state()
  for number in 5..=49 { busy.requests.insert(number, request_by("ann")) }
  expect broken_from(busy, "ann", :family, db => db.requests.put(50, request_by("ann"))) is none
  expect rule == broken_from(busy, "ann", :family, db => {
    for number in [50, 51] { db.requests.put(number, request_by("ann")) }
  })

  backdated = request_by("ann", at: Moment.epoch() - 24h)
  expect broken_from(busy, "ann", :family, db => db.requests.put(50, backdated)) == rule
  busy.requests.insert(50, request_by("ann"))
  expect broken_from(busy, "ann", :admin, db => db.requests.put(51, request_by("ann"))) == rule
  expect broken_from(busy, "bo", :family, db => db.requests.put(51, request_by("bo"))) is none
}

test "a closed inquiry stays as it is" {
  rule = "a closed inquiry stays as it is"
  expect broken_by("ewa", :editor, db => db.inquiries.put(each(2, 4), at_stage(:visiting))) == rule
}

test "the family asks and withdraws, and an editor does the rest" {
  rule = "the family asks and withdraws, and an editor does the rest"
  expect broken_by("ann", :family, db => db.inquiries.put(1, at_stage(:withdrawn))) is none
  expect broken_by("ewa", :editor, db => db.inquiries.put(1, at_stage(:withdrawn))) == rule
  expect broken_by("ewa", :editor, db => db.inquiries.put(1, at_stage(:answered))) == rule
  expect broken_by("ann", :volunteer, db => db.inquiries.put(1, at_stage(:answered))) == rule
  expect broken_by("ann", :volunteer, db => force_answer(edit db, 1, :possible)) == rule
  expect broken_by("ann", :family, db => db.inquiries.put(each(1, 9), at_stage(:received))) == rule
  expect broken_by("ann", :admin, db => db.inquiries.remove(1)) == rule

  touched = Inquiry { ..at_stage(:visiting), changed_at: Moment.epoch() + 1s }
  expect broken_by("ann", :volunteer, db => db.inquiries.put(1, touched)) == rule
}

fn visit_with(directions: Prose) -> Visit {
  Visit { brief: brief_with(directions), requested_at: Moment.epoch() }
}

test "an editor writes the directions, without the name or year" {
  rule = "an editor writes the directions, without the name or year"
  (clean, telling) = (visit_with("By the gate"), visit_with(each("Nowak", "1912")))
  expect broken_by("ewa", :editor, db => db.visits.put((3, 2), clean)) is none
  expect broken_by("ann", :volunteer, db => db.visits.put((3, 2), clean)) == rule
  expect broken_by("ewa", :editor, db => db.visits.put((3, 2), telling)) == rule
  expect broken_by("ewa", :editor, db => db.visits.put((9, 1), clean)) == rule
  expect broken_by("ewa", :editor, db => db.visits.remove((3, 2))) == rule
}

fn force_visit(edit db: State, number: Int, visit: Int) {
  db.visits.put((number, visit), visit_with("By the gate"))
  db.inquiries.put(number, at_stage(:visiting, visit))
}

test "visits are numbered in order, and each has directions" {
  rule = "visits are numbered in order, and each has directions"
  expect broken_by("ewa", :editor, db => force_visit(edit db, 1, 2)) is none
  expect broken_by("ewa", :editor, db => force_visit(edit db, 1, each(0, 3))) == rule
  expect broken_by("ewa", :editor, db => db.inquiries.put(3, at_stage(:visiting, 1))) == rule
  expect broken_by("ewa", :editor, db => db.inquiries.put(1, at_stage(:visiting, 2))) == rule
  expect broken_by("ann", :family, db => db.inquiries.put(3, at_stage(:withdrawn, each(1, 3))))
    == rule
  expect rule == broken_by("ann", :family, db => {
    db.requests.put(5, request_by("ann"))
    db.inquiries.put(5, at_stage(:received, visit: 1))
  })
}

test "directions only change for the open visit, until it has a reading" {
  rule = "directions only change for the open visit, until it has a reading"
  directions =
    each(visit_with("By the gate"), Visit { ..visit_with(""), destination: :different_grave })
  expect broken_by("ewa", :editor, db => db.visits.put((3, 2), directions)) is none
  for key in [(1, 1), (1, 2), (2, 1), (3, 1)] {
    expect broken_by("ewa", :editor, db => db.visits.put(key, directions)) == rule
  }
}

test "a reading is its reader's own, for an open visit, and never changes" {
  rule = "a reading is its reader's own, for an open visit, and never changes"
  expect broken_by("cy", :volunteer, db => db.readings.put((1, 1, "cy"), reading_by("cy"))) is none
  for key in [(1, 1, "di"), (3, 1, "cy"), (1, 2, "cy"), (2, 1, "cy"), (9, 1, "cy")] {
    expect broken_by("cy", :volunteer, db => db.readings.put(key, reading_by("cy"))) == rule
  }

  expect broken_by("cy", :volunteer, db => db.readings.put((1, 1, "cy"), reading_by("di"))) == rule
  changed = reading_by("bo", surname: "?")
  expect broken_by("bo", :volunteer, db => db.readings.put((1, 1, "bo"), changed)) == rule
  expect broken_by("bo", :volunteer, db => db.readings.remove((1, 1, "bo"))) == rule
}

test "nobody who could have seen the name reads the stone" {
  rule = "nobody who could have seen the name reads the stone"
  for (name, role) in [("ann", Role.volunteer), ("ida", Role.volunteer), ("ewa", Role.editor)] {
    expect broken_by(name, role, db => db.readings.put((1, 1, name), reading_by(name))) == rule
  }
}

test "what a former editor has seen isn't forgotten" {
  rule = "what a former editor has seen isn't forgotten"
  expect broken_by("ewa", :admin, db => db.former_editors.put("ida", 4)) is none
  expect broken_by("ida", :volunteer, db => db.former_editors.put("ida", 4)) == rule
  expect broken_by("ewa", :admin, db => db.former_editors.put("ida", 0)) == rule
  expect broken_by("ewa", :admin, db => db.former_editors.remove("ida")) == rule
}

test "only an editor writes, changes or clears a cemetery's note" {
  rule = "only an editor writes, changes or clears a cemetery's note"
  role = each(Role.all)
  expected: Text? = if role is :editor | :admin { none } else { rule }
  for key in ["powązki", "rakowicki"] {
    expect broken_by("ann", role, db => db.cemetery_notes.put(key, "Ring first.")) == expected
  }

  expect broken_by("ann", role, db => db.cemetery_notes.remove("powązki")) == expected
}

test "a cemetery's note has no name or year that's being looked for there" {
  rule = "a cemetery's note has no name or year that's being looked for there"
  (tarnow, telling) = ("stary cmentarz, tarnów", each<CemeteryNote>("Ask Mr Nowak.", "Code 1912"))
  expect broken_by("ewa", :editor, db => db.cemetery_notes.put(tarnow, "Ring first.")) is none
  expect broken_by("ewa", :editor, db => db.cemetery_notes.put(tarnow, telling)) == rule
  expect broken_by("ewa", :editor, db => db.cemetery_notes.put("powązki", telling)) is none

  var noted = sample_state()
  moved = Visit { ..visit_with(""), brief: Brief { ..brief_with(""), cemetery: "POWĄZKI" } }
  expect broken_from(noted, "ewa", :editor, db => db.visits.put((3, 2), moved)) is none
  noted.cemetery_notes.put("powązki", telling)
  expect broken_from(noted, "ewa", :editor, db => db.visits.put((3, 2), moved)) == rule
}

fn force_answer(edit db: State, number: Int, finding: Finding, family: Str = "ann") {
  named = if finding is :confirmed { some(Match { surname: "Nowak", year: 1912 }) } else { none }
  db.answers.put(number, answer_to(family, finding, named))
  _ = db.inquiries.update(number, inquiry => { inquiry.stage = :answered })
}

test "an editor answers the family once" {
  rule = "an editor answers the family once"
  expect broken_by("ewa", :editor, db => force_answer(edit db, 1, :possible)) is none
  expect broken_by("ewa", :editor, db => force_answer(edit db, 1, :possible, family: "bo")) == rule
  for number in [2, 4] {
    expect broken_by("ewa", :editor, db => db.answers.put(number, answer_to("ann", :possible)))
      == rule
  }

  expect broken_by("ewa", :admin, db => db.answers.remove(4)) == rule
  expect rule == broken_by("ewa", :editor, db => {
    force_answer(edit db, 1, :possible)
    db.inquiries.put(1, at_stage(:visiting))
  })
}

test "only a full match is confirmed" {
  rule = "only a full match is confirmed"
  expect broken_by("ewa", :editor, db => force_answer(edit db, 1, :confirmed)) == rule
  expect broken_by("ewa", :editor, db => force_answer(edit db, 3, :confirmed)) is none
}

test "a confirmation names what the stone has, and no other answer names anything" {
  rule = "only a full match is confirmed"
  var loose = sample_state()
  hope = Hope {
    ..nowak,
    surname: "Nowack",
    year: 1911,
    other_spellings: ["Nowak"],
    give_or_take: 1,
  }

  loose.requests.put(3, request_by("ann", hope: hope))
  right = Match { surname: "Nowak", year: 1912 }
  (finding, named, expected) = each<(Finding, Match?, Text?)>(
    (Finding.confirmed, some(right), none),
    (Finding.confirmed, none, some(rule)),
    (Finding.confirmed, some(Match { ..right, surname: "Nowack" }), some(rule)),
    (Finding.confirmed, some(Match { ..right, year: 1911 }), some(rule)),
    (Finding.possible, some(right), some(rule)),
  )

  expect expected == broken_from(loose, "ewa", :editor, db => {
    force_answer(edit db, 3, finding)
    db.answers.put(3, answer_to("ann", finding, named))
  })
}

test "only the readings since the latest change of grave can confirm a stone" {
  rule = "only a full match is confirmed"
  var moved = sample_state()
  moved.visits.put((3, 2), Visit { ..visit_with(""), destination: :different_grave })
  expect broken_from(moved, "ewa", :editor, db => force_answer(edit db, 3, :confirmed)) == rule
  moved.readings.put((3, 1, "cy"), reading_by("cy", surname: "ZIELIŃSKI"))
  moved.readings.put((3, 2, "cy"), reading_by("cy", surname: "NOWAK"))
  expect broken_from(moved, "ewa", :editor, db => force_answer(edit db, 3, :confirmed)) is none
}

test "only a stone that doesn't fit is denied, going by the readings that count" {
  rule = "only a stone that doesn't fit is denied"
  expect broken_by("ewa", :editor, db => force_answer(edit db, each(1, 3), :different)) == rule
  var other = sample_state()
  other.readings.put((3, 1, "bo"), reading_by("bo", surname: "ZIELIŃSKI"))
  expect broken_from(other, "ewa", :editor, db => force_answer(edit db, 3, :different)) is none
  other.visits.put((3, 2), Visit { ..visit_with(""), destination: :different_grave })
  expect broken_from(other, "ewa", :editor, db => force_answer(edit db, 3, :different)) == rule
}
