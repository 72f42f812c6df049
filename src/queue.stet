// The editors' list of inquiries, sorted into piles by whose turn it is.
import fields
import server/backend { Staff }
import ../share/finding { Finding }
import ../share/fit { Fit }
import ../share/pile { Pile, Status }
import ./access
import ./account
import ./readings
import ./state { Inquiry, State }

// `reading_count` and `fit` go by the readings that count. `fit` is none while there are none.
pub data Entry {
  number: Int,
  hope: Text,
  other_spellings: Text,
  family: Text,
  cemetery: Text,
  status: Status,
  reading_count: Int,
  fit: Fit?,
  finding: Finding?,
  changed_at: Moment,
}

pub Entry is fields.Fields

pub data PileSize { pile: Pile, size: Int }
pub data Queue { sizes: List<PileSize>, entries: List<Entry> }

export query list(staff: Staff, db: State, pile: Pile) -> Queue {
  statuses = access.all_inquiries(db, staff)
    .map(((number, inquiry)) => (number, status_of(db, number, inquiry)))
  Queue {
    sizes: Pile.all.map(it => PileSize {
      pile: it,
      size: statuses.count(((_, status)) => status.pile == it),
    }),
    entries: statuses
      .filter(((_, status)) => status.pile == pile)
      .map(((number, status)) => entry(db, staff, number, status)),
  }
}

fn status_of(db: State, number: Int, inquiry: Inquiry) -> Status {
  Status.of_inquiry(inquiry.stage, db.reading_count(number, inquiry.visit))
}

fn entry(db: State, staff: Staff, number: Int, status: Status) -> Entry {
  request = access.any_request(db, staff, number).request
  saved = access.readings_for_editor(db, staff, number)
  inquiry = access.any_inquiry(db, staff, number)
  Entry {
    number,
    hope: request.hope.words(),
    other_spellings: request.hope.other_spellings.join(", "),
    family: account.name_of(db, db.family_id(number)),
    cemetery: request.cemetery,
    status,
    reading_count: saved.size,
    fit: if saved.is_empty() { none } else { readings.combined(saved).fit(request.hope) },
    finding: access.any_answer(db, staff, number)?.finding,
    changed_at: saved.map(it => it.reading.at).filter(at => at > inquiry.changed_at).max()
      else inquiry.changed_at,
  }
}
