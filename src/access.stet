// Who may see and do what. Queries and mutations get their rows from these functions, and don't
// test the user themselves.
import calls
import server/backend { Staff, User }
import server/private_rows { Private }
import ../share/cemetery { CemeteryNote }
import ../share/inscription { Inscription }
import ../share/roles { Role }
import ../share/stage { Stage }
import ./rules
import ./state { Answer, Asked, Inquiry, Reading, ReadingKey, State }

// A stranger gets the same words whether or not the inquiry exists.
fn no_such_inquiry() -> calls.CallError { calls.not_found("That inquiry can't be found.") }

// A reading that its viewer may see.
pub data OpenReading { visit: Int, reader_id: Text, reading: Reading }

// The readings that count, up to `last_visit`. Only this module can call this, and each caller
// first decides who may see how many visits.
fn readings_through(db: State, number: Int, last_visit: Int) -> List<OpenReading> {
  // With no limit, these are just the readings that the rules judge an answer by.
  claim if last_visit == Int.max_value() {
    result.map(it => it.reading.inscription) == rules.inscriptions_on(db, number)
  }

  claim every shown in result {
    db.readings.row((number, shown.visit, shown.reader_id)) is not none
  }

  // Every reading since the latest change of grave counts, and none from before it does.
  claim every shown in result { db.counts(number, shown.visit) }
  claim every visit: Int {
    every reader_id: Text {
      if db.readings.row((number, visit, reader_id)) is not none
          and visit <= last_visit
          and db.counts(number, visit) {
        any shown in result { shown.visit == visit and shown.reader_id == reader_id }
      }
    }
  }

  first_visit = db.first_counted_visit(number)
  rows =
    db.readings.all().under(number).to_list().filter(row => first_visit <= row.0.1 <= last_visit)
  prove every visit: Int {
    every reader_id: Text {
      if db.readings.row((number, visit, reader_id)) is not none
          and first_visit <= visit <= last_visit {
        any row in rows { row.0 == (number, visit, reader_id) }
      }
    }
  }

  rows.map((((_, visit, reader_id), stored)) => {
    reading = stored.read(private_rows.read_as(stored.owner)) else panic("its owner can read it")
    OpenReading { visit, reader_id, reading }
  })
}

fn set_aside_rows(db: State, number: Int) -> List<(ReadingKey, Private<Reading>)> {
  first_visit = db.first_counted_visit(number)
  db.readings.all().under(number).to_list().filter(row => row.0.1 < first_visit)
}

// ## Families

// Returns none if the row is someone else's.
pub fn own<T>(user: User, stored: Private<T>) -> read T? {
  from stored
  claim if result is not none { stored.owner == user.id }

  stored.read(private_rows.read_as(user.id))
}

pub fn own_inquiry(db: State, user_id: Str, number: Int) -> Inquiry {
  if not db.is_family(user_id, number) { fail no_such_inquiry() }
  db.inquiries.get(number) else fail no_such_inquiry()
}

pub fn own_request(db: State, user: User, number: Int) -> Asked {
  stored = db.requests.get(number) else fail no_such_inquiry()
  own(user, stored) else fail no_such_inquiry()
}

pub fn own_answer(db: State, user: User, number: Int) -> Answer? {
  stored = try db.answers.get(number)
  copy (try own(user, stored))
}

// An inquiry that was withdrawn still counts, since it's still stored. `family_id` is the user's id
// as the rules know it.
pub fn check_may_ask(db: State, user: User, family_id: Str, now: Moment) {
  claim if succeeds {
    rules.asked_after(db, family_id, now - 24h) < state.max_requests_a_day
  }

  recent =
    db.latest_numbers_asked(family_id).count(number => own_request(db, user, number).at > now - 24h)
  if recent >= state.max_requests_a_day {
    fail calls.invalid(
      "You can send up to {state.max_requests_a_day} inquiries in 24 hours. Please send this one tomorrow."
    )
  }
}

// A family sees what was read once they've been answered, but not who read it.
pub fn inscriptions_for_family(db: State, user: User, number: Int) -> List<Inscription> {
  claim result.is_empty() or db.answers.row(number)?.owner == user.id

  if own_answer(db, user, number) is none { return [] }

  // The rows are in the order of their readers' ids, which would show in a disagreement's letters.
  readings_through(db, number, Int.max_value())
    .map(it => it.reading)
    .sorted_by(
      it => (it.at, it.inscription.surname[..], it.inscription.born[..], it.inscription.died[..])
    )
    .map(it => it.inscription)
}

// They're told how many readings were set aside, but not what those said.
pub fn set_aside_count_for_family(db: State, user: User, number: Int) -> Int {
  claim result == 0 or db.answers.row(number)?.owner == user.id

  if own_answer(db, user, number) is none { return 0 }
  set_aside_rows(db, number).size
}

// ## Volunteers

const not_waiting = "This grave isn't waiting for a visit."

fn check_volunteer(user: User) {
  if roles.with_rank(user.role) is not :volunteer {
    fail calls.forbidden(volunteer_refusal(user.role))
  }
}

fn volunteer_refusal(rank: Int) -> Str {
  if roles.with_rank(rank).is_editor() {
    "Editors can see the hoped-for names, so they don't read stones."
  } else {
    "Only volunteers read stones. An editor can make you one."
  }
}

// Returns why this person may not save a reading now, or none if they may. The lists ask this too,
// so the page offers only what the server would allow.
pub fn reading_refusal(db: State, user_id: Str, rank: Int, number: Int) -> Str? {
  if roles.with_rank(rank) is not :volunteer { return volunteer_refusal(rank) }
  inquiry = db.inquiries.get(number) else return not_waiting
  if inquiry.stage is not :visiting { return not_waiting }
  if db.is_family(user_id, number) {
    return "This is your own inquiry, so others have to read the stone."
  }

  if db.former_editors.get(user_id) is some(last) and number <= last {
    return "You were an editor while this inquiry was open, so others have to read the stone."
  }

  if db.readings.has((number, inquiry.visit, user_id)) {
    return "You've already saved your reading for this visit."
  }

  none
}

pub fn inquiry_to_read(db: State, user_id: Str, rank: Int, number: Int) -> Inquiry {
  if reading_refusal(db, user_id, rank, number) is some(reason) { fail calls.forbidden(reason) }
  db.inquiries.get(number) else fail no_such_inquiry()
}

// A volunteer can open a grave that they may read now, or have read before.
pub fn inquiry_to_visit(db: State, user: User, number: Int) -> Inquiry {
  check_volunteer(user)
  if last_visit_read(db, user, number) is none {
    return inquiry_to_read(db, user.id, user.role, number)
  }

  db.inquiries.get(number) else fail no_such_inquiry()
}

pub fn numbers_to_read(db: State, user: User) -> List<Int> {
  check_volunteer(user)
  visiting = db.inquiries.all_with_key(it => it.stage, Stage.visiting.name).keys()
  visiting.filter(number => reading_refusal(db, user.id, user.role, number) is none)
}

pub fn numbers_read(db: State, user: User) -> List<Int> {
  check_volunteer(user)
  var numbers = List<Int>()
  for (number, _, _) in db.readings.all_with_key(it => it.reader, user.id).keys() {
    if numbers.last() != number { numbers.push(number) }
  }

  numbers
}

// A volunteer sees the cemetery's note while the grave is waiting for their reading.
pub fn note_for_volunteer(db: State, user: User, number: Int) -> CemeteryNote? {
  if reading_refusal(db, user.id, user.role, number) is none { db.note_for(number) } else { none }
}

// A volunteer sees the readings up to their own latest visit. While another is wanted from them
// they see none, so that they look at the stone afresh.
pub fn readings_for_volunteer(db: State, user: User, number: Int) -> List<OpenReading> {
  // Whatever a volunteer is shown, they have saved a reading on that visit or a later one.
  claim every shown in result {
    any visit: Int {
      visit >= shown.visit and db.readings.row((number, visit, user.id)) is not none
    }
  }

  // Each is a reading of this grave, from the visit that it says.
  claim every shown in result {
    db.readings.row((number, shown.visit, shown.reader_id)) is not none
  }

  if reading_refusal(db, user.id, user.role, number) is none { return [] }
  last_visit = last_visit_read(db, user, number) else return []
  readings_through(db, number, last_visit)
}

fn last_visit_read(db: State, user: User, number: Int) -> Int? {
  inquiry = try db.inquiries.get(number)
  for visit in reverse 1..=inquiry.visit {
    if db.readings.has((number, visit, user.id)) { return visit }
  }

  none
}

// ## Editors
// The server only makes a Staff for an editor or an admin, and they may see every row.

pub fn for_editor<T>(_staff: Staff, stored: Private<T>) -> read T {
  from stored

  stored.read(private_rows.read_as(stored.owner)) else panic("a row's owner can read it")
}

pub fn any_inquiry(db: State, _staff: Staff, number: Int) -> Inquiry {
  db.inquiries.get(number) else fail no_such_inquiry()
}

pub fn all_inquiries(db: State, _staff: Staff) -> List<(Int, Inquiry)> {
  db.inquiries.all().to_list()
}

pub fn any_request(db: State, staff: Staff, number: Int) -> Asked {
  stored = db.requests.get(number) else fail no_such_inquiry()
  for_editor(staff, stored)
}

pub fn any_answer(db: State, staff: Staff, number: Int) -> Answer? {
  stored = try db.answers.get(number)
  copy for_editor(staff, stored)
}

pub fn readings_for_editor(db: State, _staff: Staff, number: Int) -> List<OpenReading> {
  readings_through(db, number, Int.max_value())
}

pub fn set_aside_for_editor(db: State, staff: Staff, number: Int) -> List<OpenReading> {
  set_aside_rows(db, number).map((((_, visit, reader_id), stored)) => {
    OpenReading { visit, reader_id, reading: for_editor(staff, stored) }
  })
}

pub fn check_may_appoint(staff: Staff, role: Role) {
  if not roles.with_rank(staff.role).may_appoint(role) {
    fail calls.forbidden("Only an admin can appoint an editor or another admin.")
  }
}
