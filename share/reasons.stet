// Puts into words how a line compares with what's hoped for. A near miss is pointed out for the
// editor to judge, but it never changes the fit.
import text_search
import ./collation { Cell, Lineup }
import ./fit { Mark }
import ./lettering { Year, carved, spelled }
import ./name_forms { NameForm }
import ./request { Hope }
import ./stone { Stone }

pub fn explain(lineups: [Lineup], hoped: [Char]) -> Text {
  legible = lineups.filter(lineup => fit.lineup_fit(lineup.cells, hoped) is not :unread)
  if legible.is_empty() { return "Nobody has made out any of it." }
  lineup = legible.first_where(it => it.cells.size == hoped.size)
    else return "No legible reading has {hoped.size} characters."

  caveat = if legible.size > 1 { " Some readers counted another length." } else { "" }
  "{tally(lineup.cells, hoped)}{near_miss(lineup.cells, hoped)}{caveat}"
}

// The years in the range that match or could fit. If one matches, no other is left.
pub fn fitting_years(stone: Stone, hope: Hope) -> List<Year> {
  lineups = stone.lineups(hope.year_line())
  hope.years().filter(year => fits(lineups, "{year}"))
}

// If no spelling fits, these are the suggested forms that would have. So the family left each out.
pub fn missed_forms(stone: Stone, hope: Hope) -> List<NameForm> {
  if stone.fit_of(:surname, hope) is not :ruled_out { return [] }
  name_forms.suggested(hope.surname).filter(form => fits(stone.surname, form.spelling))
}

fn fits(lineups: [Lineup], hoped: Str) -> Bool {
  fit.line_fit(lineups, carved(hoped)) is :matches | :possible
}

fn positions_with(wanted: Mark, cells: [Cell], hoped: [Char]) -> List<Int> {
  List.filled_by(cells.size, i => i).filter(i => fit.mark(cells[i], hoped[i]) == wanted)
}

fn tally(cells: [Cell], hoped: [Char]) -> Text {
  var text = "{positions_with(:agrees, cells, hoped).size} of {hoped.size} characters agree"
  for (mark, word) in [
    (Mark.differs, "different"),
    (Mark.contested, "disputed"),
    (Mark.gap, "illegible"),
  ] {
    count = positions_with(mark, cells, hoped).size
    if count > 0 { text.add(", {count} {word}") }
  }

  "{text}."
}

type Difference = accent | ending | other

fn near_miss(cells: [Cell], hoped: [Char]) -> Str {
  differences = positions_with(:differs, cells, hoped)
    .flat_map(i => letters_read(cells[i]).map(letter => difference(letter, hoped, i)))
  if differences.is_empty() or differences.has(:other) { return "" }
  if not differences.has(:ending) { return " Only accent marks differ." }
  if differences.has(:accent) { return " Only accent marks and the ending differ." }
  " Only the ending differs, as between a man's name and a woman's."
}

fn letters_read(cell: Cell) -> List<Char> {
  match cell {
    :unread => []
    :settled(letter) => [letter]
    :disputed(letters) => letters
  }
}

fn difference(letter: Char, hoped: [Char], position: Int) -> Difference {
  if text_search.fold("{letter}") == text_search.fold("{hoped[position]}") { return :accent }
  name = spelled(hoped)
  is_other_ending =
    (name.ends_with("KI") and letter == 'A') or (name.ends_with("KA") and letter == 'I')
  if position == hoped.size - 1 and is_other_ending { :ending } else { :other }
}
