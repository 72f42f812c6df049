// Where an inquiry stands, in the words that editors see.
pub table Pile | label: Str        | if_empty: Str {
  desk         | "Your turn"       | "Nothing is waiting for an editor."
  out          | "With volunteers" | "No grave is waiting for a visit."
  closed       | "Closed"          | "No inquiry has been closed yet."
}

pub table Status | label: Str         | pile: Pile {
  new            | "New"              | :desk
  read           | "Readings in"      | :desk
  waiting        | "Awaiting a visit" | :out
  answered       | "Answered"         | :closed
  withdrawn      | "Withdrawn"        | :closed
}
