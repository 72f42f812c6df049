// Where an inquiry stands, in the words that its family sees.
pub table Stage | label: Str {
  received      | "Received"
  visiting      | "With volunteers"
  answered      | "Answered"
  withdrawn     | "Withdrawn"
}

pub fn Stage.is_open(self) -> Bool {
  // The rules and the code both call this, so only this claim would notice a mistake in it.
  claim result == (self is not :answered and self is not :withdrawn)

  self is :received | :visiting
}
