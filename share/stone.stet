// What all the readings of one stone add up to.
import ./collation { Lineup, are_lineups_of, line_up }
import ./fit { Fit, are_blank, establish, exclude, line_fit, together }
import ./inscription { Inscription, Line }
import ./lettering { carved }
import ./request { Hope, LifeEvent }

pub data Stone { surname: List<Lineup>, born: List<Lineup>, died: List<Lineup> }

pub fn combine(inscriptions: [Inscription]) -> Stone {
  claim is_stone_of(result, inscriptions)

  Stone {
    surname: line_up(lines_of(inscriptions, :surname)),
    born: line_up(lines_of(inscriptions, :born)),
    died: line_up(lines_of(inscriptions, :died)),
  }
}

fn lines_of(inscriptions: [Inscription], line: Line) -> List<List<Char>> {
  inscriptions.map(inscription => inscription.characters(line))
}

pub fn Stone.lineups(self, line: Line) -> [Lineup] {
  match line {
    :surname => @surname
    :born => @born
    :died => @died
  }
}

pub fn Stone.fit_of(self, line: Line, hope: Hope) -> Fit {
  line_fit(@lineups(line), hope.characters(line))
}

pub fn Stone.fit(self, hope: Hope) -> Fit {
  claim (result is :matches)
    == (@fit_of(:surname, hope) is :matches and @fit_of(hope.year_line(), hope) is :matches)

  together(@fit_of(:surname, hope), @fit_of(hope.year_line(), hope))
}

// ## What a family can rely on

// The surname is judged by each reading's surname, and the year by the year that the family meant.
pub proof fn fit_follows_inscriptions(stone: Stone, inscriptions: [Inscription], hope: Hope) {
  require is_stone_of(stone, inscriptions)

  spec (name_lines, year_lines) = (surnames(inscriptions), years(inscriptions, hope.event))
  spec (name, year) = (carved(hope.surname), carved("{hope.year}"))
  claim (stone.fit(hope) is :matches) == confirm(inscriptions, hope)
  claim (stone.fit(hope) is :ruled_out) == (exclude(name_lines, name) or exclude(year_lines, year))
  claim (stone.fit(hope) is :unread) == (are_blank(name_lines) and are_blank(year_lines))

  fit.fit_follows_readings(stone.surname, name_lines, name)
  fit.fit_follows_readings(stone.lineups(hope.year_line()), year_lines, year)
}

// ## What the claims mean
// These name each field themselves, so that a slip in the code's choice of a line isn't shared.

pub spec fn is_stone_of(stone: Stone, inscriptions: [Inscription]) -> Bool {
  are_lineups_of(stone.surname, surnames(inscriptions))
    and are_lineups_of(stone.born, years(inscriptions, :born))
    and are_lineups_of(stone.died, years(inscriptions, :died))
}

pub spec fn confirm(inscriptions: [Inscription], hope: Hope) -> Bool {
  establish(surnames(inscriptions), carved(hope.surname))
    and establish(years(inscriptions, hope.event), carved("{hope.year}"))
}

spec fn surnames(inscriptions: [Inscription]) -> List<List<Char>> {
  inscriptions.map(it => carved(it.surname))
}

spec fn years(inscriptions: [Inscription], event: LifeEvent) -> List<List<Char>> {
  match event {
    :born => inscriptions.map(it => carved(it.born))
    :died => inscriptions.map(it => carved(it.died))
  }
}
