// A request as a family sends it, before its other spellings have been checked and counted.
import ./lettering { Surname, Year }
import ./request { Cemetery, Leeway, LifeEvent, Plot, Prose }

// `other_spellings` may have blanks and repeats.
pub data TypedHope {
  surname: Surname,
  event: LifeEvent,
  year: Year,
  other_spellings: List<Text> = [],
  give_or_take: Leeway = 0,
}

pub data TypedRequest { hope: TypedHope, cemetery: Cemetery, plot: Plot, message: Prose }
