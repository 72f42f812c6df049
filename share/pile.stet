// Where an inquiry stands, in the words that editors see.
import ./stage { Stage }

pub table Pile | label: Str        | if_empty: Str {
  desk         | "Your turn"       | "Nothing is waiting for an editor."
  out          | "With volunteers" | "No grave is waiting for a visit."
  closed       | "Closed"          | "No inquiry has been closed yet."
}

pub table Status | label: Str         | pile: Pile {
  new            | "New"              | :desk
  read           | "Readings in"      | :desk
  waiting        | "Awaiting a visit" | :out
  answered       | "Answered"         | :closed
  withdrawn      | "Withdrawn"        | :closed
}

// `reading_count` is for the latest visit.
pub fn Status.of_inquiry(stage: Stage, reading_count: Int) -> Status {
  match stage {
    :received => :new
    :visiting => if reading_count == 0 { :waiting } else { :read }
    :answered => :answered
    :withdrawn => :withdrawn
  }
}
