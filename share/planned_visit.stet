// Whether an editor's directions start a visit or correct one. The server saves by this, and the
// form is worded by it.

pub table Purpose | label: Str {
  first_visit     | "Send volunteers"
  correction      | "Correct the directions"
  another_visit   | "Ask for another visit"
}

// `number` is that of the visit which is started or corrected.
pub data PlannedVisit { number: Int, purpose: Purpose }

// `latest_visit` is 0 before the first, and `reading_count` is that visit's.
pub fn PlannedVisit.after(latest_visit: Int, reading_count: Int) -> PlannedVisit {
  if latest_visit == 0 { return PlannedVisit { number: 1, purpose: :first_visit } }
  if reading_count == 0 {
    return PlannedVisit { number: latest_visit, purpose: :correction }
  }

  PlannedVisit { number: latest_visit + 1, purpose: :another_visit }
}
