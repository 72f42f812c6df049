// What a family asks.
import ./inscription { Line }
import ./lettering { Surname, Year, carved }

pub type Cemetery = Text
  where not it.is_blank() and it.char_count() <= 150,
    "Name the cemetery and its town, in up to 150 characters."

pub type Plot = Text where it.char_count() <= 150, "Keep this to 150 characters."
pub type Note = Text where it.char_count() <= 2_000, "Keep this to 2,000 characters."

// A stone usually has two years, and a family may know either one.
pub table LifeEvent | year_label: Str {
  died              | "Year of death"
  born              | "Year of birth"
}

// What the family hopes that the stone says.
pub data Hope { surname: Surname, event: LifeEvent, year: Year }

pub fn Hope.words(self) -> Text { "{@surname}, {@event.name} {@year}" }

pub fn Hope.year_line(self) -> Line {
  if @event is :born { :born } else { :died }
}

// This is empty for the year that the family doesn't know.
pub fn Hope.characters(self, line: Line) -> List<Char> {
  if line is :surname { return carved(@surname) }
  if line == @year_line() { carved("{@year}") } else { [] }
}

// All of this is kept from volunteers, since a family may write the name anywhere in it.
pub data Request { hope: Hope, cemetery: Cemetery, plot: Plot, message: Note }
