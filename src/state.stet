// What the server saves, and the rules that it follows. Rows are held in memory, and each change is
// synced to a log on disk before the reply is sent.
import server/members
import server/private_rows { Private }
import server/saved_state
import server/store
import ../share/brief { Brief }
import ../share/cemetery { CemeteryNote, cemetery_key }
import ../share/destination { Destination }
import ../share/finding { Finding }
import ../share/inscription { Inscription }
import ../share/request { Cemetery, Match, Prose, Request }
import ../share/roles { Role }
import ../share/stage { Stage }
import ./rules

// A form shows the message that follows each `where`.
pub type UserName = Text
  where not it.is_blank() and it.char_count() <= 100, "Enter a name of up to 100 characters."

// Anyone can join and a request is never removed, so one account could otherwise fill the server.
pub const max_requests_a_day = 50

pub data Asked { request: Request, at: Moment }

pub data RequestIndexes { family: store.Index<Text> }

pub RequestIndexes is store.Indexes<Int, Private<Asked>> {
  fn add_keys(edit self, _number: Int, request: Private<Asked>) { @family.add(request.owner) }
}

// The part of an inquiry that says nothing of what the family hopes for. `visit` is the number of
// its latest visit, or 0 before the first.
pub data Inquiry { stage: Stage, visit: Int = 0, changed_at: Moment }

pub data InquiryIndexes { stage: store.Index<Text> }

pub InquiryIndexes is store.Indexes<Int, Inquiry> {
  fn add_keys(edit self, _number: Int, inquiry: Inquiry) { @stage.add(inquiry.stage.name) }
}

// The default is for visits that an earlier release saved.
pub data Visit { brief: Brief, requested_at: Moment, destination: Destination = :same_stone }

// The inquiry's number, the visit's number and the volunteer's id.
pub type ReadingKey = (Int, Int, Text)
pub data Reading { inscription: Inscription, remarks: Prose, at: Moment }
pub data ReadingIndexes { reader: store.Index<Text> }

pub ReadingIndexes is store.Indexes<ReadingKey, Private<Reading>> {
  fn add_keys(edit self, _key: ReadingKey, reading: Private<Reading>) { @reader.add(reading.owner) }
}

// `named` is what a "Confirmed" says that the stone has. An earlier release didn't save that.
pub data Answer {
  finding: Finding,
  message: Prose,
  editor_id: Text,
  at: Moment,
  named: Match? = none,
}

// Only access.stet and the rules can look inside a row that's Private.
pub type State {
  // By user id. Show these to others, and not email addresses.
  pub names: store.Table<Text, UserName> = store.Table(),
  // By the inquiry's number, and owned by the family.
  pub requests: store.Table<Int, Private<Asked>, store.InMemory, RequestIndexes> = store.Table(),
  pub inquiries: store.Table<Int, Inquiry, store.InMemory, InquiryIndexes> = store.Table(),
  // By the inquiry's number, and then the visit's.
  pub visits: store.Table<(Int, Int), Visit> = store.Table(),
  // Owned by the volunteer.
  pub readings: store.Table<ReadingKey, Private<Reading>, store.InMemory, ReadingIndexes> =
    store.Table(),
  // By the inquiry's number, and owned by the family. With a reading, this would reveal the name.
  pub answers: store.Table<Int, Private<Answer>> = store.Table(),
  // For someone who was once an editor, the number of the last inquiry that they could open.
  pub former_editors: store.Table<Text, Int> = store.Table(),
  // By `cemetery_key`. A cemetery that has no note has no row.
  pub cemetery_notes: store.Table<Text, CemeteryNote> = store.Table(),
}

pub State is store.Tables

pub const database = saved_state.Database<State>.new()

// Users sign in with an email address that they've shown is theirs. Their session is in a cookie.
pub const store_options: saved_state.Options = saved_state.Options {
  members: members.Options {
    token_transport: :cookie,
    names: :confirmed_emails,
    // So that an admin who leaves can be removed by another.
    top_role: Role.admin.rank,
  },
}

pub State is saved_state.Stored {
  keeps_members = true
  keeps_jobs = true
  staff_role = Role.editor.rank  // The lowest rank for an export that takes `Staff`.

  // This runs after every change. If a rule is broken, nothing is saved.
  fn rules(before: State, after: State, edit tx: saved_state.Tx) {
    // A new table won't compile until it's listed here. Give it a rule too.
    State {
      names: _,
      requests: _,
      inquiries: _,
      visits: _,
      readings: _,
      answers: _,
      former_editors: _,
      cemetery_notes: _,
    } = after

    kept_names = tx.keeps_rule(
      "only an editor can set someone else's name",
      rules.names_are_own(before, after, tx),
    )
    proved require kept_names

    kept_requests = tx.keeps_rule(
      "a request is in its family's name, and never changes",
      rules.requests_are_fixed(before, after, tx),
    )
    proved require kept_requests

    kept_order =
      tx.keeps_rule("inquiries are numbered in order", rules.requests_count_up(before, after))
    proved require kept_order

    kept_limit = tx.keeps_rule(
      "an account can only ask so often in a day",
      rules.requests_are_limited(before, after, tx),
    )
    proved require kept_limit

    kept_closed =
      tx.keeps_rule("a closed inquiry stays as it is", rules.closed_stay_closed(before, after))
    proved require kept_closed

    kept_stages = tx.keeps_rule(
      "the family asks and withdraws, and an editor does the rest",
      rules.stages_are_earned(before, after, tx),
    )
    proved require kept_stages

    kept_briefs = tx.keeps_rule(
      "an editor writes the directions, without the name or year",
      rules.briefs_are_blind(before, after, tx),
    )
    proved require kept_briefs

    kept_numbers = tx.keeps_rule(
      "visits are numbered in order, and each has directions",
      rules.visits_count_up(before, after),
    )
    proved require kept_numbers

    kept_visits = tx.keeps_rule(
      "directions only change for the open visit, until it has a reading",
      rules.read_visits_are_fixed(before, after),
    )
    proved require kept_visits

    kept_readings = tx.keeps_rule(
      "a reading is its reader's own, for an open visit, and never changes",
      rules.readings_are_fixed(before, after, tx),
    )
    proved require kept_readings

    kept_readers = tx.keeps_rule(
      "nobody who could have seen the name reads the stone",
      rules.readers_are_blind(before, after, tx),
    )
    proved require kept_readers

    kept_alphabets = tx.keeps_rule(
      "no word of a new spelling or reading mixes Latin and Cyrillic",
      rules.alphabets_are_unmixed(before, after),
    )
    proved require kept_alphabets

    kept_answers =
      tx.keeps_rule("an editor answers the family once", rules.answers_are_fixed(before, after, tx))
    proved require kept_answers

    kept_findings =
      tx.keeps_rule("only a full match is confirmed", rules.confirmations_are_true(before, after))
    proved require kept_findings

    kept_denials = tx.keeps_rule(
      "only a stone that doesn't fit is denied",
      rules.denials_are_true(before, after),
    )
    proved require kept_denials

    kept_editors = tx.keeps_rule(
      "what a former editor has seen isn't forgotten",
      rules.editors_are_remembered(before, after, tx),
    )
    proved require kept_editors

    kept_notes = tx.keeps_rule(
      "only an editor writes, changes or clears a cemetery's note",
      rules.notes_are_by_editors(before, after, tx),
    )
    proved require kept_notes

    kept_blind_notes = tx.keeps_rule(
      "a cemetery's note has no name or year that's being looked for there",
      rules.notes_are_blind(before, after),
    )
    proved require kept_blind_notes
  }
}

pub fn State.family_id(self, number: Int) -> Text {
  @requests.get(number)?.owner else panic("an inquiry has a request")
}

pub fn State.is_family(self, user_id: Str, number: Int) -> Bool {
  // The rules and the code both call this, so only this claim would notice a mistake in it.
  claim result == (@requests.row(number)?.owner == user_id)

  @requests.get(number) is some(request) and request.owner == user_id
}

// Earlier ones can't matter to the limit, so checking it costs the same however many there are.
pub fn State.latest_numbers_asked(self, family_id: Str) -> List<Int> {
  @requests.all_with_key(it => it.family, family_id).reversed().limit(max_requests_a_day).keys()
}

pub fn State.reading_count(self, number: Int, visit: Int) -> Int {
  @readings.count_under((number, visit))
}

pub fn State.note_at(self, cemetery: Str) -> CemeteryNote? {
  @cemetery_notes.get(cemetery_key(cemetery))
}

// An inquiry's cemetery is the one that the editor named for its latest visit.
pub fn State.cemetery_of(self, number: Int) -> Cemetery? {
  inquiry = try @inquiries.get(number)
  @visits.get((number, inquiry.visit))?.brief.cemetery
}

pub fn State.note_for(self, number: Int) -> CemeteryNote? { @note_at(try @cemetery_of(number)) }

// The inquiries that are with volunteers at the cemetery that has this key.
pub fn State.numbers_visiting_at(self, key: Str) -> List<Int> {
  // The rules and the code both call this, so only this claim would notice a mistake in it.
  claim every number: Int {
    result.has(number)
      == (@inquiries.row(number) is some(inquiry)
        and inquiry.stage is :visiting
        and @visits.row((number, inquiry.visit)) is some(visit)
        and cemetery_key(visit.brief.cemetery) == key)
  }

  visiting = @inquiries.all_with_key(it => it.stage, Stage.visiting.name).keys()
  visiting.filter(number => @cemetery_of(number) is some(name) and cemetery_key(name) == key)
}

// The numbers of the visits that were to a different grave, in order.
pub fn State.changes_of_grave(self, number: Int) -> List<Int> {
  // The rules and the code both call this, so only this claim would notice a mistake in it.
  claim every visit: Int {
    result.has(visit) == (@visits.row((number, visit))?.destination == :different_grave)
  }

  rows = @visits.all().under(number).to_list()
  prove every row in rows { row.0 == (number, row.0.1) }
  prove every row in rows {
    @visits.row((number, row.0.1))?.destination == row.1.destination
  }

  rows.filter(row => row.1.destination is :different_grave).map(row => row.0.1)
}

// The readings from any earlier visit are set aside.
pub fn State.first_counted_visit(self, number: Int) -> Int {
  claim every visit: Int { (visit >= result) == @counts(number, visit) }

  @changes_of_grave(number).max() else Int.min_value()
}

// A visit's readings count unless a later visit was to a different grave.
pub spec fn State.counts(self, number: Int, visit: Int) -> Bool {
  every later: Int {
    later <= visit or @visits.row((number, later))?.destination != :different_grave
  }
}
