// What each rule in `State.rules` means. Each function is given the data before and after a change,
// and says whether the change is allowed. rules.tests breaks each one on purpose.
import server/private_rows { Private }
import server/saved_state { Tx }
import ../share/inscription { Inscription }
import ../share/lettering { mixes_alphabets }
import ../share/request { Hope, Match }
import ../share/roles { Role }
import ../share/stone
import ./confirmation
import ./giveaway
import ./state { State }

fn is_editor(tx: Tx) -> Bool { tx.role >= Role.editor.rank }

pub fn names_are_own(before: State, after: State, tx: Tx) -> Bool {
  is_editor(tx) or after.names.all_changes(before.names, (id, _, _) => id == tx.user_id)
}

pub fn requests_are_fixed(before: State, after: State, tx: Tx) -> Bool {
  after.requests.all_changes(before.requests, (_, old_request, new_request) => {
    old_request is none and new_request?.owner == tx.user_id
  })
}

// A former editor's record is a count of inquiries, so a higher number would escape it.
pub fn requests_count_up(before: State, after: State) -> Bool {
  after.requests.all_changes(before.requests, (number, _, _) => {
    before.requests.size() < number <= after.requests.size()
  })
}

// A change adds one request at most, with the true time, so the earlier ones can be counted.
pub fn requests_are_limited(before: State, after: State, tx: Tx) -> Bool {
  after.requests.all_changes(before.requests, (number, _, new_request) => {
    stored = new_request else return true
    number == before.requests.size() + 1
      and inside(stored)?.at == tx.now
      and asked_after(before, stored.owner, tx.now - 24h) < state.max_requests_a_day
  })
}

// Other modules only name this in claims.
pub fn asked_after(db: State, family_id: Str, start: Moment) -> Int {
  db.latest_numbers_asked(family_id).count(number => {
    db.requests.get(number) is some(stored) and inside(stored) is some(asked) and asked.at > start
  })
}

pub fn closed_stay_closed(before: State, after: State) -> Bool {
  after.inquiries.all_old_rows(before.inquiries, inquiry => inquiry.stage.is_open())
}

pub fn stages_are_earned(before: State, after: State, tx: Tx) -> Bool {
  after.inquiries.all_changes(before.inquiries, (number, old_inquiry, new_inquiry) => {
    match new_inquiry?.stage {
      none => false
      some(:received) => old_inquiry is none and after.is_family(tx.user_id, number)
      some(:withdrawn) => after.is_family(tx.user_id, number)
      some(:visiting) => is_editor(tx)
      some(:answered) => is_editor(tx) and after.answers.has(number)
    }
  })
}

pub fn briefs_are_blind(before: State, after: State, tx: Tx) -> Bool {
  after.visits.all_changes(before.visits, ((number, _), _, new_visit) => {
    visit = new_visit else return false
    hope = hope_of(after, number) else return false
    is_editor(tx) and giveaway.find_in_brief(visit.brief, hope) is none
  })
}

// Which readings a volunteer may see goes by these numbers.
pub fn visits_count_up(before: State, after: State) -> Bool {
  after.inquiries.all_changes(before.inquiries, (number, old_inquiry, new_inquiry) => {
    inquiry = new_inquiry else return false
    last = old_inquiry?.visit else 0
    if inquiry.stage is not :visiting { return inquiry.visit == last }
    (inquiry.visit == last or inquiry.visit == last + 1)
      and after.visits.has((number, inquiry.visit))
  })
}

// A reading stays with the directions that its reader was given.
pub fn read_visits_are_fixed(before: State, after: State) -> Bool {
  after.visits.all_changes(before.visits, ((number, visit), _, _) => {
    inquiry = after.inquiries.get(number) else return false
    is_new = visit > (before.inquiries.get(number)?.visit else 0)
    is_open = inquiry.stage is :visiting and inquiry.visit == visit
    is_open and (is_new or before.readings.count_under((number, visit)) == 0)
  })
}

pub fn readings_are_fixed(before: State, after: State, tx: Tx) -> Bool {
  after.readings.all_changes(
    before.readings,
    ((number, visit, reader_id), old_reading, new_reading) => {
      inquiry = before.inquiries.get(number) else return false
      is_own = reader_id == tx.user_id and new_reading?.owner == tx.user_id
      old_reading is none and is_own and inquiry.stage is :visiting and inquiry.visit == visit
    },
  )
}

pub fn readers_are_blind(before: State, after: State, tx: Tx) -> Bool {
  after.readings.all_changes(before.readings, ((number, _, reader_id), _, _) => {
    saw_as_editor = before.former_editors.get(reader_id) is some(last) and number <= last
    tx.role == Role.volunteer.rank and not saw_as_editor and not before.is_family(reader_id, number)
  })
}

// A letter that only looks like the right one would rule out the right stone.
pub fn alphabets_are_unmixed(before: State, after: State) -> Bool {
  after.requests.all_changes(before.requests, (_, _, new_request) => {
    stored = new_request else return true
    asked = inside(stored) else return false
    asked.request.hope.spellings().all(spelling => not mixes_alphabets(spelling))
  })
    and after.readings.all_changes(before.readings, (_, _, new_reading) => {
      stored = new_reading else return true
      reading = inside(stored) else return false
      not mixes_alphabets(reading.inscription.surname)
    })
}

pub fn editors_are_remembered(before: State, after: State, tx: Tx) -> Bool {
  after.former_editors.all_changes(before.former_editors, (_, _, last) => {
    is_editor(tx) and last == after.requests.size()
  })
}

pub fn notes_are_by_editors(before: State, after: State, tx: Tx) -> Bool {
  after.cemetery_notes.all_changes(before.cemetery_notes, (_, _, _) => is_editor(tx))
}

// A note and a grave can meet in two ways: the note is written, or volunteers are sent.
pub fn notes_are_blind(before: State, after: State) -> Bool {
  after.cemetery_notes.all_changes(before.cemetery_notes, (key, _, new_note) => {
    note = new_note else return true
    after.numbers_visiting_at(key).all(number => gives_nothing_away(after, note, number))
  })
    and after.visits.all_changes(before.visits, ((number, _), _, new_visit) => {
      visit = new_visit else return true
      note = after.note_at(visit.brief.cemetery) else return true
      gives_nothing_away(after, note, number)
    })
}

pub fn gives_nothing_away(db: State, note: Str, number: Int) -> Bool {
  hope = hope_of(db, number) else return false
  giveaway.find(note, hope) is none
}

pub fn answers_are_fixed(before: State, after: State, tx: Tx) -> Bool {
  after.answers.all_changes(before.answers, (number, old_answer, new_answer) => {
    answer = new_answer else return false
    closes_it = before.inquiries.get(number)?.stage.is_open() == true
      and after.inquiries.get(number)?.stage == :answered
    old_answer is none and closes_it and is_editor(tx) and after.is_family(answer.owner, number)
  })
}

pub fn confirmations_are_true(before: State, after: State) -> Bool {
  after.answers.all_changes(before.answers, (number, _, new_answer) => {
    stored = new_answer else return true
    answer = inside(stored) else return false
    named = answer.named else return answer.finding is not :confirmed
    answer.finding is :confirmed and is_full_match(after, number, named)
  })
}

pub fn is_full_match(db: State, number: Int, named: Match) -> Bool {
  hope = hope_of(db, number) else return false
  confirmation.is_full_match(inscriptions_on(db, number), hope, named)
}

pub fn denials_are_true(before: State, after: State) -> Bool {
  after.answers.all_changes(before.answers, (number, _, new_answer) => {
    stored = new_answer else return true
    inside(stored)?.finding != :different or is_ruled_out(after, number)
  })
}

pub fn is_ruled_out(db: State, number: Int) -> Bool {
  hope = hope_of(db, number) else return false
  stone.combine(inscriptions_on(db, number)).fit(hope) is :ruled_out
}

// The readings that count. Other modules only name this in claims, since main.stet keeps their code
// from calling it.
pub fn inscriptions_on(db: State, number: Int) -> List<Inscription> {
  first_visit = db.first_counted_visit(number)
  rows = db.readings.all().under(number).to_list().filter(row => row.0.1 >= first_visit)
  rows.map(row => (inside(row.1) else panic("its owner can read it")).inscription)
}

// The rules read this for themselves, and not through access.stet, which they check.
fn hope_of(db: State, number: Int) -> Hope? {
  stored = try db.requests.get(number)
  inside(stored)?.request.hope
}

// A rule has to see a row whoever owns it. All that it tells anyone is yes or no.
fn inside<T>(stored: Private<T>) -> read T? {
  from stored

  stored.read(private_rows.read_as(stored.owner))
}
