// What one volunteer read on a stone.
import ./lettering { NameLine, YearLine }

// A line is empty if it isn't on the stone, or if its characters can't even be counted.
pub data Inscription { surname: NameLine, born: YearLine, died: YearLine }

pub table Line | label: Str {
  surname      | "Surname"
  born         | "Year of birth"
  died         | "Year of death"
}

pub fn Inscription.characters(self, line: Line) -> List<Char> {
  lettering.carved(match line {
    :surname => @surname
    :born => @born
    :died => @died
  })
}

pub fn Inscription.is_empty(self) -> Bool { Line.all.all(line => @characters(line).is_empty()) }
