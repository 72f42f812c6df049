// Whether a combined line could be what a family hopes for.
import ./collation { Cell, Lineup, are_lineups_of, is_faithful, line_up, was_read }

pub table Fit | label: Str {
  matches     | "Matches"
  possible    | "Could fit"
  ruled_out   | "Doesn't fit"
  unread      | "Nothing legible"
}

// How one cell stands against the character that's hoped for there. A cell is `contested` if some
// of its readers saw that character and others didn't.
pub type Mark = agrees | gap | contested | differs

pub fn mark(cell: Cell, hoped: Char) -> Mark {
  match cell {
    :unread => :gap
    :settled(letter) => if letter == hoped { :agrees } else { :differs }
    :disputed(letters) => if letters.has(hoped) { :contested } else { :differs }
  }
}

// If nothing in a line could be read, its length is only a guess, so that rules nothing out.
pub fn lineup_fit(cells: [Cell], hoped: [Char]) -> Fit {
  claim (result is :unread) == is_illegible(cells)
  claim (result is :matches) == (not is_illegible(cells) and spells(cells, hoped))
  claim (result is :ruled_out) == (not is_illegible(cells) and not leaves_room(cells, hoped))

  if cells.all(cell => cell is :unread) { return :unread }
  if cells.size != hoped.size { return :ruled_out }

  var fit = Fit.matches
  for position, cell in cells {
    match mark(cell, hoped[position]) {
      :differs => return :ruled_out
      :gap | :contested => fit = :possible
      :agrees => {}
    }
  }

  fit
}

// If readers counted different lengths, nobody knows who is right. So a line only matches, or is
// ruled out, if that's so for every length at which something was read.
pub fn line_fit(lineups: [Lineup], hoped: [Char]) -> Fit {
  if lineups.all(lineup => lineup_fit(lineup.cells, hoped) is :unread) { return :unread }
  if lineups.all(lineup => lineup_fit(lineup.cells, hoped) is :unread | :matches) {
    return :matches
  }

  if lineups.all(lineup => lineup_fit(lineup.cells, hoped) is :unread | :ruled_out) {
    return :ruled_out
  }

  :possible
}

// Each candidate is compared by itself, so no match is pieced together from two of them.
pub fn best_fit(lineups: [Lineup], candidates: [List<Char>]) -> Fit {
  if candidates.any(hoped => line_fit(lineups, hoped) is :matches) { return :matches }
  if candidates.all(hoped => line_fit(lineups, hoped) is :unread) { return :unread }
  if candidates.all(hoped => line_fit(lineups, hoped) is :ruled_out) { return :ruled_out }
  :possible
}

pub table together(surname: Fit, year: Fit) -> Fit {
  :ruled_out | _          => :ruled_out
  _          | :ruled_out => :ruled_out
  :matches   | :matches   => :matches
  :unread    | :unread    => :unread
  _          | _          => :possible
}

// ## What a family can rely on

// This says what a line's fit is from the readings alone.
pub proof fn fit_follows_readings(lineups: [Lineup], lines: [List<Char>], hoped: [Char]) {
  require are_lineups_of(lineups, lines)
  claim (line_fit(lineups, hoped) is :unread) == have_only_gaps(lines)
  claim (line_fit(lineups, hoped) is :matches) == establish(lines, hoped)
  claim (line_fit(lineups, hoped) is :ruled_out) == exclude(lines, hoped)

  prove every lineup in lineups { sums_up(lineup.cells, lines, hoped) } by {
    faithful_cells_sum_up(lineup.cells, lines, hoped)
  }
}

// The same, for a line that has several candidates.
pub proof fn best_fit_follows_readings(
  lineups: [Lineup],
  lines: [List<Char>],
  candidates: [List<Char>],
) {
  require are_lineups_of(lineups, lines) and candidates.size > 0

  spec best = best_fit(lineups, candidates)
  claim (best is :unread) == have_only_gaps(lines)
  claim (best is :matches) == (any hoped in candidates { establish(lines, hoped) })
  claim (best is :ruled_out) == (every hoped in candidates { exclude(lines, hoped) })

  prove every hoped in candidates {
    (line_fit(lineups, hoped) is :unread) == have_only_gaps(lines)
      and (line_fit(lineups, hoped) is :matches) == establish(lines, hoped)
      and (line_fit(lineups, hoped) is :ruled_out) == exclude(lines, hoped)
  } by {
    fit_follows_readings(lineups, lines, hoped)
  }
}

pub proof fn more_candidates_never_hurt(
  lineups: [Lineup],
  fewer: [List<Char>],
  more: [List<Char>],
) {
  require fewer.size > 0 and (every hoped in fewer { more.has(hoped) })
  claim is_no_worse(best_fit(lineups, more), best_fit(lineups, fewer))
}

proof fn faithful_cells_sum_up(cells: [Cell], lines: [List<Char>], hoped: [Char]) {
  require is_faithful(cells, lines)
  claim sums_up(cells, lines, hoped)
}

// What each of lineup_fit's three tests says about the readings of that lineup's length.
spec fn sums_up(cells: [Cell], lines: [List<Char>], hoped: [Char]) -> Bool {
  none_legible = every line in lines { line.size != cells.size or has_only_gaps(line) }
  if is_illegible(cells) != none_legible { return false }
  if cells.size != hoped.size { return true }
  none_differs = every line in lines { line.size != cells.size or is_worn_copy(line, hoped) }
  spells(cells, hoped) == (cover(lines, hoped) and none_differs)
    and leaves_room(cells, hoped) == not lack_a_character(lines, hoped)
}

pub proof fn wear_never_rules_a_name_out(lines: [List<Char>], hoped: [Char]) {
  require every line in lines { has_only_gaps(line) or is_worn_copy(line, hoped) }
  claim line_fit(line_up(lines), hoped) is not :ruled_out

  prove every lineup in line_up(lines) { lineup_fit(lineup.cells, hoped) is not :ruled_out } by {
    worn_copies_leave_room(lineup.cells, lines, hoped)
  }
}

proof fn worn_copies_leave_room(cells: [Cell], lines: [List<Char>], hoped: [Char]) {
  require is_faithful(cells, lines)
  require every line in lines { has_only_gaps(line) or is_worn_copy(line, hoped) }
  claim is_illegible(cells) or leaves_room(cells, hoped)
}

// ## What the claims mean

pub spec fn is_no_worse(fit: Fit, than: Fit) -> Bool {
  fit == than
    or (than is :ruled_out and fit is :possible)
    or (than is not :unread and fit is :matches)
}

spec fn is_illegible(cells: [Cell]) -> Bool {
  every cell in cells { cell is :unread }
}

spec fn spells(cells: [Cell], hoped: [Char]) -> Bool {
  cells.size == hoped.size and (every i in 0..cells.size { cells[i] == :settled(hoped[i]) })
}

spec fn leaves_room(cells: [Cell], hoped: [Char]) -> Bool {
  cells.size == hoped.size
    and (every i in 0..cells.size {
      cells[i] is :unread
        or cells[i] == :settled(hoped[i])
        or (cells[i] is :disputed(letters) and letters.has(hoped[i]))
    })
}

pub spec fn have_only_gaps(lines: [List<Char>]) -> Bool {
  every line in lines { has_only_gaps(line) }
}

// Someone read each hoped-for character, and nobody read anything else.
pub spec fn establish(lines: [List<Char>], hoped: [Char]) -> Bool {
  hoped.size > 0
    and cover(lines, hoped)
    and (every line in lines { has_only_gaps(line) or is_worn_copy(line, hoped) })
}

spec fn cover(lines: [List<Char>], hoped: [Char]) -> Bool {
  every i in 0..hoped.size { was_read(hoped[i], lines, hoped.size, i) }
}

// Something was legible, and each line that has something legible stands against what's hoped for.
pub spec fn exclude(lines: [List<Char>], hoped: [Char]) -> Bool {
  not have_only_gaps(lines)
    and (every line in lines {
      has_only_gaps(line) or line.size != hoped.size or lack_a_character(lines, hoped)
    })
}

// There's a place where someone could read a character, and nobody read the hoped-for one.
spec fn lack_a_character(lines: [List<Char>], hoped: [Char]) -> Bool {
  any i in 0..hoped.size {
    not was_read(hoped[i], lines, hoped.size, i)
      and (any letter: Char { was_read(letter, lines, hoped.size, i) })
  }
}

// This is true of an empty line too.
pub spec fn has_only_gaps(line: [Char]) -> Bool {
  every i in 0..line.size { line[i] == '?' }
}

// Whether `line` is `hoped`, with any number of its characters worn away.
pub spec fn is_worn_copy(line: [Char], hoped: [Char]) -> Bool {
  line.size == hoped.size and (every i in 0..line.size { line[i] == '?' or line[i] == hoped[i] })
}
