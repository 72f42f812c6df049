// What all the readings of one stone add up to.
import ./collation { Lineup, are_lineups_of, line_up }
import ./fit { Fit, best_fit, establish, exclude, have_only_gaps, line_fit, together }
import ./inscription { Inscription, Line }
import ./lettering { Surname, Year, carved }
import ./request { Hope, LifeEvent, Match }

pub data Stone { surname: List<Lineup>, born: List<Lineup>, died: List<Lineup> }

pub fn combine(inscriptions: [Inscription]) -> Stone {
  claim is_stone_of(result, inscriptions)

  Stone {
    surname: line_up(lines_of(inscriptions, :surname)),
    born: line_up(lines_of(inscriptions, :born)),
    died: line_up(lines_of(inscriptions, :died)),
  }
}

fn lines_of(inscriptions: [Inscription], line: Line) -> List<List<Char>> {
  inscriptions.map(inscription => inscription.characters(line))
}

pub fn Stone.lineups(self, line: Line) -> [Lineup] {
  match line {
    :surname => @surname
    :born => @born
    :died => @died
  }
}

pub fn Stone.fit_of(self, line: Line, hope: Hope) -> Fit {
  best_fit(@lineups(line), hope.candidates(line))
}

pub fn Stone.fit(self, hope: Hope) -> Fit {
  claim (result is :matches)
    == (@fit_of(:surname, hope) is :matches and @fit_of(hope.year_line(), hope) is :matches)

  together(@fit_of(:surname, hope), @fit_of(hope.year_line(), hope))
}

// What "Confirmed" names. It's none unless the stone matches in full.
pub fn Stone.full_match(self, hope: Hope) -> Match? {
  claim (result is not none) == (@fit(hope) is :matches)

  surname = try hope.spellings().first_where(it => line_fit(@surname, carved(it)) is :matches)
  year_lineups = @lineups(hope.year_line())
  year = try hope.years().first_where(it => line_fit(year_lineups, carved("{it}")) is :matches)
  Match { surname, year }
}

// ## What a family can rely on

// The surname is judged by each reading's surname, and the year by the year that the family meant.
pub proof fn fit_follows_inscriptions(stone: Stone, inscriptions: [Inscription], hope: Hope) {
  require is_stone_of(stone, inscriptions)

  spec (name_lines, year_lines) = (surnames(inscriptions), years(inscriptions, hope.event))
  claim (stone.fit(hope) is :matches)
    == (stone.full_match(hope) is some(named) and confirm(inscriptions, hope, named))
  claim every named: Match {
    if confirm(inscriptions, hope, named) { stone.fit(hope) is :matches }
  }

  claim (stone.fit(hope) is :ruled_out) == deny(inscriptions, hope)
  claim (stone.fit(hope) is :unread) == (have_only_gaps(name_lines) and have_only_gaps(year_lines))

  surname_fit_follows(stone, name_lines, hope)
  year_fit_follows(stone, year_lines, hope)
  match_is_confirmed(stone, inscriptions, hope)
}

proof fn surname_fit_follows(stone: Stone, lines: [List<Char>], hope: Hope) {
  require are_lineups_of(stone.surname, lines)

  spec best = stone.fit_of(:surname, hope)
  claim (best is :unread) == have_only_gaps(lines)
  claim every spelling: Surname {
    if hope.has_spelling(spelling) and establish(lines, carved(spelling)) { best is :matches }
  }

  claim (best is :ruled_out) == (every spelling: Surname {
    not hope.has_spelling(spelling) or exclude(lines, carved(spelling))
  })

  prove hope.spellings().has(hope.surname)
  fit.best_fit_follows_readings(stone.surname, lines, hope.candidates(:surname))
}

proof fn year_fit_follows(stone: Stone, lines: [List<Char>], hope: Hope) {
  require are_lineups_of(stone.lineups(hope.year_line()), lines)

  spec best = stone.fit_of(hope.year_line(), hope)
  claim (best is :unread) == have_only_gaps(lines)
  claim every year: Year {
    if hope.has_year(year) and establish(lines, carved("{year}")) { best is :matches }
  }

  claim (best is :ruled_out)
    == (every year: Year { not hope.has_year(year) or exclude(lines, carved("{year}")) })

  prove hope.years().has(hope.year)
  fit.best_fit_follows_readings(
    stone.lineups(hope.year_line()),
    lines,
    hope.candidates(hope.year_line()),
  )
}

proof fn match_is_confirmed(stone: Stone, inscriptions: [Inscription], hope: Hope) {
  require is_stone_of(stone, inscriptions)
  claim if stone.full_match(hope) is some(named) { confirm(inscriptions, hope, named) }

  named = stone.full_match(hope) else return
  fit.fit_follows_readings(stone.surname, surnames(inscriptions), carved(named.surname))
  fit.fit_follows_readings(
    stone.lineups(hope.year_line()),
    years(inscriptions, hope.event),
    carved("{named.year}"),
  )
}

// Whatever else the family gave, the readings leave only one text for "Confirmed" to name.
pub proof fn only_one_is_confirmed(
  inscriptions: [Inscription],
  hope: Hope,
  one: Match,
  other: Match,
) {
  require confirm(inscriptions, hope, one) and confirm(inscriptions, hope, other)
  claim carved(one.surname) == carved(other.surname)
  claim carved("{one.year}") == carved("{other.year}")
}

// A family loses nothing by giving another spelling or a wider range.
pub proof fn asking_for_more_never_hurts(stone: Stone, narrow: Hope, wide: Hope) {
  require wide.event == narrow.event
  require every spelling: Surname {
    not narrow.has_spelling(spelling) or wide.has_spelling(spelling)
  }

  require every year: Year { not narrow.has_year(year) or wide.has_year(year) }
  claim fit.is_no_worse(stone.fit(wide), stone.fit(narrow))

  prove narrow.spellings().has(narrow.surname) and narrow.years().has(narrow.year)

  fit.more_candidates_never_hurt(
    stone.surname,
    narrow.candidates(:surname),
    wide.candidates(:surname),
  )
  spec line = narrow.year_line()
  fit.more_candidates_never_hurt(
    stone.lineups(line),
    narrow.candidates(line),
    wide.candidates(line),
  )
}

// ## What the claims mean
// These name each field themselves, so that a slip in the code's choice of a line isn't shared.

pub spec fn is_stone_of(stone: Stone, inscriptions: [Inscription]) -> Bool {
  are_lineups_of(stone.surname, surnames(inscriptions))
    and are_lineups_of(stone.born, years(inscriptions, :born))
    and are_lineups_of(stone.died, years(inscriptions, :died))
}

// The family gave this spelling and this year, and the readings settle the whole of each.
pub spec fn confirm(inscriptions: [Inscription], hope: Hope, named: Match) -> Bool {
  hope.has_spelling(named.surname)
    and hope.has_year(named.year)
    and establish(surnames(inscriptions), carved(named.surname))
    and establish(years(inscriptions, hope.event), carved("{named.year}"))
}

// Every spelling is ruled out, or every year is.
pub spec fn deny(inscriptions: [Inscription], hope: Hope) -> Bool {
  (every spelling: Surname {
    not hope.has_spelling(spelling) or exclude(surnames(inscriptions), carved(spelling))
  })
    or (every year: Year {
      not hope.has_year(year) or exclude(years(inscriptions, hope.event), carved("{year}"))
    })
}

spec fn surnames(inscriptions: [Inscription]) -> List<List<Char>> {
  inscriptions.map(it => carved(it.surname))
}

spec fn years(inscriptions: [Inscription], event: LifeEvent) -> List<List<Char>> {
  match event {
    :born => inscriptions.map(it => carved(it.born))
    :died => inscriptions.map(it => carved(it.died))
  }
}
