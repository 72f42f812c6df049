// Puts into words how a line compares with what's hoped for. A near miss is pointed out for the
// editor to judge, but it never changes the fit.
import text_search
import ./collation { Cell, Lineup }
import ./fit { Mark }
import ./lettering { spelled }

pub fn explain(lineups: [Lineup], hoped: [Char]) -> Text {
  legible = lineups.filter(lineup => fit.lineup_fit(lineup.cells, hoped) is not :unread)
  if legible.is_empty() { return "Nobody has made out any of it." }
  lineup = legible.first_where(it => it.cells.size == hoped.size)
    else return "No reading has {hoped.size} characters."

  caveat = if legible.size > 1 { " Some readers counted another length." } else { "" }
  "{tally(lineup.cells, hoped)}{near_miss(lineup.cells, hoped)}{caveat}"
}

fn positions_with(wanted: Mark, cells: [Cell], hoped: [Char]) -> List<Int> {
  List.filled_by(cells.size, i => i).filter(i => fit.mark(cells[i], hoped[i]) == wanted)
}

fn tally(cells: [Cell], hoped: [Char]) -> Text {
  var text = "{positions_with(:agrees, cells, hoped).size} of {hoped.size} characters agree"
  for (mark, word) in [
    (Mark.differs, "different"),
    (Mark.contested, "disputed"),
    (Mark.gap, "illegible"),
  ] {
    count = positions_with(mark, cells, hoped).size
    if count > 0 { text.add(", {count} {word}") }
  }

  "{text}."
}

fn near_miss(cells: [Cell], hoped: [Char]) -> Str {
  differing = positions_with(:differs, cells, hoped)
  if differing.is_empty() { return "" }
  if differing.all(i => has_same_base(cells[i], hoped[i])) { return " Only accent marks differ." }
  if differing == [hoped.size - 1] and has_other_ending(cells[hoped.size - 1], hoped) {
    return " Only the ending differs, as between a man's name and a woman's."
  }

  ""
}

fn has_same_base(cell: Cell, hoped: Char) -> Bool {
  cell is :settled(letter) and text_search.fold("{letter}") == text_search.fold("{hoped}")
}

fn has_other_ending(last: Cell, hoped: [Char]) -> Bool {
  name = spelled(hoped)
  (name.ends_with("KI") and last == :settled('A'))
    or (name.ends_with("KA") and last == :settled('I'))
}
