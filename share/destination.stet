// Where a visit is to, compared with the one before it. A different grave sets aside all of the
// inquiry's earlier readings.
pub table Destination | label: Str          | meaning: Str {
  same_stone          | "The same stone"    | "Its new readings are combined with those that it has."
  different_grave     | "A different grave" | "All earlier readings are set aside."
}
