test "directions correct the latest visit until it has a reading" {
  expect PlannedVisit.after(0, 0) == PlannedVisit { number: 1, purpose: :first_visit }
  expect PlannedVisit.after(1, 0) == PlannedVisit { number: 1, purpose: :correction }
  expect PlannedVisit.after(1, 3) == PlannedVisit { number: 2, purpose: :another_visit }
  expect PlannedVisit.after(2, 0) == PlannedVisit { number: 2, purpose: :correction }
}
