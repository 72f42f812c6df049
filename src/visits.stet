// What a volunteer does: finds a grave that needs a visit, and saves what they read there. Only
// access.own and access.for_editor can open a request or an answer, so each export claims to use
// neither. Only `one` opens readings.
import calls { Seen }
import server/backend { Tx, User }
import server/private_rows { Private }
import ../share/brief { Brief }
import ../share/cemetery { CemeteryNote, cemetery_key }
import ../share/inscription { Inscription }
import ../share/lettering
import ../share/request { Prose }
import ../share/unseen { shows_nothing }
import ./access
import ./readings { ShownReading }
import ./state { Inquiry, Reading, State }

// What a volunteer was asked to do. A reading is refused if this has changed since they saw it,
// since they may have been at the wrong grave.
pub data Errand { number: Int, visit: Int, brief: Brief }

// `is_wanted` says that this volunteer may save a reading now. `reading_count` is for the latest
// visit.
pub data Grave {
  errand: Errand,
  requested_at: Moment,
  reading_count: Int,
  is_wanted: Bool,
  is_open: Bool,
}

pub data Graves { to_read: List<Grave>, read: List<Grave> }

// `cemetery_note` isn't part of the errand, so that a change to it stops nobody's reading.
pub data GraveDetail { grave: Grave, cemetery_note: CemeteryNote?, readings: List<ShownReading> }

// Returns the errand for the inquiry's latest visit, and when it was requested.
fn latest_errand(db: State, number: Int, inquiry: Inquiry) -> (Errand, Moment) {
  visit = db.visits.get((number, inquiry.visit)) else panic("volunteers were sent")
  (Errand { number, visit: inquiry.visit, brief: visit.brief }, visit.requested_at)
}

fn grave(db: State, user: User, number: Int) -> Grave {
  inquiry = access.inquiry_to_visit(db, user, number)
  (errand, requested_at) = latest_errand(db, number, inquiry)
  Grave {
    errand,
    requested_at,
    reading_count: db.reading_count(number, inquiry.visit),
    is_wanted: access.reading_refusal(db, user.id, user.role, number) is none,
    is_open: inquiry.stage.is_open(),
  }
}

// The graves to read begin with the oldest inquiry, and those that were read with the newest.
export query list(user: User, db: State) -> Graves {
  claim never uses access.own
  claim never uses access.for_editor
  claim never uses access.readings_through

  wanted = access.numbers_to_read(db, user)
  done = access.numbers_read(db, user).filter(number => not wanted.has(number)).reversed()
  Graves {
    to_read: wanted.map(number => grave(db, user, number)),
    read: done.map(number => grave(db, user, number)),
  }
}

export query one(user: User, db: State, number: Int) -> GraveDetail {
  claim never uses access.own
  claim never uses access.for_editor

  // Whatever a volunteer is sent, they have saved a reading on that visit or a later one.
  claim if succeeds {
    every shown in result.readings {
      any visit: Int {
        visit >= shown.visit and db.readings.row((number, visit, user.id)) is not none
      }
    }
  }

  // None of it was set aside, so the page has no two graves to combine.
  claim if succeeds {
    every shown in result.readings { db.counts(number, shown.visit) }
  }

  // The note is that of the cemetery which the page names, and only comes with the reading form.
  claim if succeeds and result.grave.is_wanted {
    result.cemetery_note == db.cemetery_notes.row(cemetery_key(result.grave.errand.brief.cemetery))
  }

  claim if succeeds and not result.grave.is_wanted { result.cemetery_note is none }

  GraveDetail {
    grave: grave(db, user, number),
    cemetery_note: access.note_for_volunteer(db, user, number),
    readings: readings.shown(db, number, access.readings_for_volunteer(db, user, number), user.id),
  }
}

export mutation save_reading(
  edit db: State,
  edit tx: Tx,
  seen: Seen<Errand>,
  inscription: Inscription,
  remarks: Prose,
) {
  claim never uses access.own
  claim never uses access.for_editor
  claim never uses access.readings_through

  number = seen.value.number
  inquiry = access.inquiry_to_read(db, tx.user_id, tx.role, number)
  (errand, _) = latest_errand(db, number, inquiry)
  seen.check_unchanged(errand)
  if inscription.is_empty() and shows_nothing(remarks) {
    fail calls.invalid("Type what you can read, or say here why you can't.", field: "remarks")
  }

  if lettering.mixes_alphabets(inscription.surname) {
    fail calls.invalid(
      "This mixes alphabets, with Latin and Cyrillic letters in one word. Type a ? for a letter that your keyboard lacks.",
      field: "inscription.surname",
    )
  }

  reading = Reading { inscription, remarks, at: tx.now }
  db.readings.insert((number, inquiry.visit, tx.user_id), Private(tx.user_id, reading))
}
