// What all the readings of one stone add up to.
import ./collation { Lineup, line_up }
import ./fit { Fit, line_fit, together }
import ./inscription { Inscription, Line }
import ./request { Hope }

pub data Stone { surname: List<Lineup>, born: List<Lineup>, died: List<Lineup> }

pub fn combine(inscriptions: [Inscription]) -> Stone {
  Stone {
    surname: line_up(lines_of(inscriptions, :surname)),
    born: line_up(lines_of(inscriptions, :born)),
    died: line_up(lines_of(inscriptions, :died)),
  }
}

fn lines_of(inscriptions: [Inscription], line: Line) -> List<List<Char>> {
  inscriptions.map(inscription => inscription.characters(line))
}

pub fn Stone.lineups(self, line: Line) -> [Lineup] {
  match line {
    :surname => @surname
    :born => @born
    :died => @died
  }
}

pub fn Stone.fit_of(self, line: Line, hope: Hope) -> Fit {
  line_fit(@lineups(line), hope.characters(line))
}

pub fn Stone.fit(self, hope: Hope) -> Fit {
  claim (result is :matches)
    == (@fit_of(:surname, hope) is :matches and @fit_of(hope.year_line(), hope) is :matches)

  together(@fit_of(:surname, hope), @fit_of(hope.year_line(), hope))
}
