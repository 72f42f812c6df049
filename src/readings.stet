// Readings as volunteers and editors are shown them.
import ../share/inscription { Inscription }
import ../share/stone { Stone }
import ./access { OpenReading }
import ./account
import ./state { State }

// A second look is by someone who read the same stone on an earlier visit, and could then see what
// the others had read.
pub data ShownReading {
  visit: Int,
  reader: Text,
  is_own: Bool,
  is_second_look: Bool,
  inscription: Inscription,
  remarks: Text,
  at: Moment,
}

// Puts them in the order that they were saved.
pub fn shown(
  db: State,
  number: Int,
  readings: [OpenReading],
  viewer_id: Str,
) -> List<ShownReading> {
  changes = db.changes_of_grave(number)
  readings.sorted_by(it => (it.visit, it.reading.at)).map(open => ShownReading {
    visit: open.visit,
    reader: account.name_of(db, open.reader_id),
    is_own: open.reader_id == viewer_id,
    is_second_look: is_second_look(open, readings, changes),
    inscription: open.reading.inscription,
    remarks: open.reading.remarks,
    at: open.reading.at,
  })
}

fn is_second_look(open: OpenReading, readings: [OpenReading], changes_of_grave: [Int]) -> Bool {
  first_visit = changes_of_grave.last_where(visit => visit <= open.visit) else 1
  readings.any(it => it.reader_id == open.reader_id and first_visit <= it.visit < open.visit)
}

pub fn combined(readings: [OpenReading]) -> Stone {
  stone.combine(readings.map(it => it.reading.inscription))
}
