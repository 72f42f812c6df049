// What an editor does with one inquiry.
import calls { Seen }
import server/backend { Staff, Tx }
import server/private_rows { Private }
import ../share/brief { Brief }
import ../share/cemetery { CemeteryNote, telling_note }
import ../share/destination { Destination }
import ../share/finding { Finding }
import ../share/fit { Fit }
import ../share/planned_visit { PlannedVisit }
import ../share/request { Hope, Match, Prose, Request }
import ../share/stage { Stage }
import ../share/stone
import ./access
import ./account
import ./answer_mail
import ./answers { ShownAnswer }
import ./giveaway
import ./readings { ShownReading }
import ./rules
import ./state { Answer, Inquiry, State, Visit }

// All that an editor's decision rests on. The page sends it back, and the decision is refused if
// any of it has changed since. `brief`, `destination` and `reading_count` are the latest visit's.
// Readings never change, so their count is enough.
pub data Standing {
  number: Int,
  stage: Stage,
  visit: Int,
  brief: Brief?,
  destination: Destination?,
  reading_count: Int,
}

pub data CaseVisit { key number: Int, brief: Brief, destination: Destination, requested_at: Moment }

// `readings` are those that count. `set_aside` may be of several graves, so it's never combined.
// `cemetery_note` isn't part of the standing, so that saving one stops no decision.
pub data Case {
  standing: Standing,
  request: Request,
  family: Text,
  asked_at: Moment,
  visits: List<CaseVisit>,
  readings: List<ShownReading>,
  set_aside: List<ShownReading>,
  answer: ShownAnswer?,
  cemetery_note: CemeteryNote?,
}

fn standing(db: State, number: Int, inquiry: Inquiry) -> Standing {
  latest = db.visits.get((number, inquiry.visit))
  Standing {
    number,
    stage: inquiry.stage,
    visit: inquiry.visit,
    brief: latest?.brief,
    destination: latest?.destination,
    reading_count: db.reading_count(number, inquiry.visit),
  }
}

export query one(staff: Staff, db: State, number: Int) -> Case {
  inquiry = access.any_inquiry(db, staff, number)
  asked = access.any_request(db, staff, number)
  Case {
    standing: standing(db, number, inquiry),
    request: asked.request,
    family: account.name_of(db, db.family_id(number)),
    asked_at: asked.at,
    visits: db.visits.all().under(number).map(row => CaseVisit {
      number: row.key().1,
      brief: row.value().brief,
      destination: row.value().destination,
      requested_at: row.value().requested_at,
    }),
    readings: readings.shown(db, number, access.readings_for_editor(db, staff, number), staff.id),
    set_aside: readings.shown(db, number, access.set_aside_for_editor(db, staff, number), staff.id),
    answer: access.any_answer(db, staff, number)
      .map(it => answers.shown(db, it, asked.request.hope)),
    cemetery_note: db.note_for(number),
  }
}

// Returns the inquiry, if it's still open and stands as the editor saw it.
fn undecided(db: State, staff: Staff, seen: Seen<Standing>) -> Inquiry {
  number = seen.value.number
  inquiry = access.any_inquiry(db, staff, number)
  if inquiry.stage is :withdrawn { fail calls.invalid("The family has withdrawn this inquiry.") }
  if inquiry.stage is :answered {
    fail calls.invalid("This inquiry has already been answered.")
  }

  seen.check_unchanged(standing(db, number, inquiry))
  inquiry
}

// Asks for a new visit. If nobody has been on the latest one yet, this corrects that instead.
// Returns the standing as it was saved, so that the page can tell this change from anyone else's.
export mutation send_volunteers(
  staff: Staff,
  edit db: State,
  edit tx: Tx,
  seen: Seen<Standing>,
  brief: Brief,
  destination: Destination,
) -> Standing {
  number = seen.value.number
  inquiry = undecided(db, staff, seen)
  hope = access.any_request(db, staff, number).request.hope
  check_gives_nothing_away(brief, hope)
  if db.note_at(brief.cemetery) is some(note) { check_note_gives_nothing_away(note, hope) }
  visit = PlannedVisit.after(inquiry.visit, db.reading_count(number, inquiry.visit)).number
  db.visits.put((number, visit), Visit { brief, requested_at: tx.now, destination })
  sent = Inquiry { stage: :visiting, visit, changed_at: tx.now }
  db.inquiries.put(number, sent)
  standing(db, number, sent)
}

fn check_gives_nothing_away(brief: Brief, hope: Hope) {
  claim succeeds == (giveaway.find_in_brief(brief, hope) is none)

  (field, word) = giveaway.find_in_brief(brief, hope) else return
  fail calls.invalid(
    "“{word}” would tell volunteers what the family hopes to find. Put it another way.",
    field: field,
  )
}

// Leaving the note off just this grave would give the hope away too.
fn check_note_gives_nothing_away(note: Str, hope: Hope) {
  claim succeeds == (giveaway.find(note, hope) is none)

  word = giveaway.find(note, hope) else return
  fail calls.invalid(
    "“{word}” in that cemetery's note would tell volunteers what the family hopes to find. Reword the note below, and then send them."
  ).with_code(telling_note)
}

export mutation answer(
  staff: Staff,
  edit db: State,
  edit tx: Tx,
  seen: Seen<Standing>,
  finding: Finding,
  message: Prose,
) {
  number = seen.value.number
  inquiry = undecided(db, staff, seen)
  (fit, full_match) = judged(db, staff, number)
  if not finding.is_supported_by(fit) {
    fail calls.invalid("The readings don't support that answer.", field: "finding")
  }

  named = if finding is :confirmed { full_match } else { none }
  sent = Answer { finding, message, editor_id: tx.user_id, at: tx.now, named }
  db.answers.insert(number, Private(db.family_id(number), sent))
  db.inquiries.put(number, Inquiry { ..inquiry, stage: :answered, changed_at: tx.now })
  answer_mail.queue(edit tx, db.family_id(number), number)
}

fn judged(db: State, staff: Staff, number: Int) -> (Fit, Match?) {
  claim if succeeds { (result.0 is :matches) == (result.1 is not none) }
  claim if succeeds and result.1 is some(named) { rules.is_full_match(db, number, named) }
  claim if succeeds {
    every named: Match {
      if rules.is_full_match(db, number, named) { result.0 is :matches }
    }
  }

  claim if succeeds { (result.0 is :ruled_out) == rules.is_ruled_out(db, number) }

  hope = access.any_request(db, staff, number).request.hope
  inscriptions = access.readings_for_editor(db, staff, number).map(it => it.reading.inscription)
  combined = stone.combine(inscriptions)
  proof stone.fit_follows_inscriptions(combined, inscriptions, hope)
  (combined.fit(hope), combined.full_match(hope))
}
