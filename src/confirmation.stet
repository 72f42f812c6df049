// A second opinion on "Confirmed", for the rules. It goes straight from the readings to yes or no,
// and must not call collation, fit or stone, or a slip there would pass its own check.
import ../share/fit
import ../share/inscription { Inscription }
import ../share/lettering { carved }
import ../share/request { Hope, Match }
import ../share/stone

pub fn is_full_match(inscriptions: [Inscription], hope: Hope, named: Match) -> Bool {
  claim result == stone.confirm(inscriptions, hope, named)

  years = match hope.event {
    :born => inscriptions.map(it => carved(it.born))
    :died => inscriptions.map(it => carved(it.died))
  }

  hope.spellings().has(named.surname)
    and hope.years().has(named.year)
    and spell_out(inscriptions.map(it => carved(it.surname)), carved(named.surname))
    and spell_out(years, carved("{named.year}"))
}

fn spell_out(lines: [List<Char>], hoped: [Char]) -> Bool {
  claim result == fit.establish(lines, hoped)

  for line in lines {
    for i, character in line {
      if character != '?' and (line.size != hoped.size or character != hoped[i]) { return false }
    }
  }

  for i in 0..hoped.size {
    if not lines.any(line => line.get(i) is some(character) and character != '?') { return false }
  }

  not hoped.is_empty()
}
