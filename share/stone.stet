// What all the readings of one stone add up to.
import ./collation { Lineup, line_up }
import ./inscription { Inscription, Line }

pub data Stone { surname: List<Lineup>, born: List<Lineup>, died: List<Lineup> }

pub fn combine(inscriptions: [Inscription]) -> Stone {
  Stone {
    surname: line_up(lines_of(inscriptions, :surname)),
    born: line_up(lines_of(inscriptions, :born)),
    died: line_up(lines_of(inscriptions, :died)),
  }
}

fn lines_of(inscriptions: [Inscription], line: Line) -> List<List<Char>> {
  inscriptions.map(inscription => inscription.characters(line))
}

pub fn Stone.lineups(self, line: Line) -> [Lineup] {
  match line {
    :surname => @surname
    :born => @born
    :died => @died
  }
}
