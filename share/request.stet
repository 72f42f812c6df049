// What a family asks.
import ./inscription { Line }
import ./lettering { Surname, Year, carved, spelled }

pub type Cemetery = Text
  where not it.is_blank() and it.char_count() <= 150,
    "Name the cemetery and its town, in up to 150 characters."

pub type Plot = Text where it.char_count() <= 150, "Keep this to 150 characters."

// Directions, a remark or a message.
pub type Prose = Text where it.char_count() <= 2_000, "Keep this to 2,000 characters."

// A stone usually has two years, and a family may know either one.
pub table LifeEvent | year_label: Str {
  died              | "Year of death"
  born              | "Year of birth"
}

pub const max_other_spellings = 9
pub const max_leeway = 5

pub type OtherSpellings = List<Surname> where it.size <= max_other_spellings

// How many years the stone may be off by, in either direction.
pub type Leeway = Int where 0 <= it <= max_leeway, "Choose an exact year, or give or take 1 to 5."

// What the family hopes that the stone says. The defaults are for what an earlier release saved.
pub data Hope {
  surname: Surname,
  event: LifeEvent,
  year: Year,
  other_spellings: OtherSpellings = [],
  give_or_take: Leeway = 0,
}

pub fn Hope.spellings(self) -> List<Surname> {
  claim every spelling: Surname { result.has(spelling) == @has_spelling(spelling) }

  [@surname] + @other_spellings
}

// The years in the range, in order. It stops where they'd no longer have four digits.
pub fn Hope.years(self) -> List<Year> {
  claim every year: Year { result.has(year) == @has_year(year) }

  var years = List<Year>()
  for year in (@year - @give_or_take)..=(@year + @give_or_take) {
    if Year.of(year) is some(valid) { years.push(valid) }
  }

  years
}

pub fn Hope.words(self) -> Text {
  leeway = if @give_or_take == 0 { "" } else { " ± {@give_or_take}" }
  "{@surname}, {@event.name} {@year}{leeway}"
}

pub fn Hope.range_words(self) -> Text {
  years = @years()
  "{years[0]} to {years[years.size - 1]}"
}

pub fn Hope.year_line(self) -> Line {
  if @event is :born { :born } else { :died }
}

// Each text that the family would accept on a line. There's none for the year that they don't know.
pub fn Hope.candidates(self, line: Line) -> List<List<Char>> {
  if line is :surname { return @spellings().map(spelling => carved(spelling)) }
  if line == @year_line() { @years().map(year => carved("{year}")) } else { [] }
}

// The one spelling and the one year, of those that a family gave, that a stone has.
pub data Match { surname: Surname, year: Year }

pub fn Match.words(self) -> Text { "The stone has {spelled(carved(@surname))} and {@year}." }

// All of this is kept from volunteers, since a family may write the name anywhere in it.
pub data Request { hope: Hope, cemetery: Cemetery, plot: Plot, message: Prose }

// ## What the claims mean

pub spec fn Hope.has_spelling(self, spelling: Surname) -> Bool {
  spelling == @surname or @other_spellings.has(spelling)
}

pub spec fn Hope.has_year(self, year: Year) -> Bool {
  @year - @give_or_take <= year <= @year + @give_or_take
}
