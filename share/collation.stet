// Lines up several readings of one line of an inscription, and combines them.
import ./lettering { illegible }

// What's known of one character on the stone.
pub type Cell = unread | settled(Char) | disputed(List<Char>)

// The readings that have one length, combined. It has a cell for each character.
pub data Lineup { cells: List<Cell> }

// Returns a lineup for each length that was read, in the order that they first came. An empty line
// is one that its reader left out.
pub fn line_up(lines: [List<Char>]) -> List<Lineup> {
  claim are_lineups_of(result, lines)

  var lineups = List<Lineup>()
  for line in lines {
    if line.is_empty() or lineups.any(lineup => lineup.cells.size == line.size) { continue }
    lineups.push(Lineup { cells: combine(lines, line.size) })
  }

  lineups
}

fn combine(lines: [List<Char>], length: Size) -> List<Cell> {
  claim result.size == length and is_faithful(result, lines)

  var cells = List<Cell>()
  for position in 0..length { cells.push(cell_at(lines, length, position)) }
  cells
}

fn cell_at(lines: [List<Char>], length: Size, position: Size) -> Cell {
  require position < length
  claim describes(result, lines, length, position)

  letters = letters_at(lines, length, position)
  match letters.size {
    0 => :unread
    1 => :settled(letters[0])
    else => :disputed(letters)
  }
}

// The different characters that were made out at one position.
fn letters_at(lines: [List<Char>], length: Size, position: Size) -> List<Char> {
  require position < length
  claim every letter: Char {
    result.has(letter) == was_read(letter, lines, length, position)
  }

  claim result.size < 2 or result[0] != result[1]

  var letters = List<Char>()
  for line in lines {
    if line.size != length { continue }
    letter = line[position]
    if letter != illegible and not letters.has(letter) { letters.push(letter) }
  }

  letters
}

// ## What the claims mean

// No reading is left out, no length is made up, and each lineup is true to its readings.
pub spec fn are_lineups_of(lineups: [Lineup], lines: [List<Char>]) -> Bool {
  (every line in lines {
    line.is_empty() or (any lineup in lineups { lineup.cells.size == line.size })
  })
    and (every lineup in lineups {
      lineup.cells.size > 0 and (any line in lines { line.size == lineup.cells.size })
    })
    and (every lineup in lineups { is_faithful(lineup.cells, lines) })
}

pub spec fn is_faithful(cells: [Cell], lines: [List<Char>]) -> Bool {
  every position in 0..cells.size { describes(cells[position], lines, cells.size, position) }
}

// A character is settled exactly when someone read it and nobody read another there. It's disputed
// when two were read, and then all that were read are listed.
pub spec fn describes(cell: Cell, lines: [List<Char>], length: Int, position: Int) -> Bool {
  match cell {
    :unread => every letter: Char { not was_read(letter, lines, length, position) }
    :settled(agreed) => every letter: Char {
      was_read(letter, lines, length, position) == (letter == agreed)
    }
    :disputed(letters) => letters.size >= 2
      and letters[0] != letters[1]
      and (every letter: Char {
        was_read(letter, lines, length, position) == letters.has(letter)
      })
  }
}

pub spec fn was_read(letter: Char, lines: [List<Char>], length: Int, position: Int) -> Bool {
  letter != '?' and (any line in lines { line.size == length and line.get(position) == letter })
}
