// What an editor can tell a family.
import ./fit { Fit }

pub table Finding | label: Str         | meaning: Str {
  confirmed       | "Confirmed"        | "The stone has the surname and year that you hoped for."
  possible        | "Possible"         | "This could be the person, but the stone leaves it open."
  different       | "Not a match"      | "The stone doesn't have the surname and year that you hoped for."
  unreadable      | "Couldn't be read" | "The stone couldn't be found, or too little of it could be read."
}

// A yes or a no has to follow from the readings, but the editor may always leave it open. Masons
// misspell names, so even a stone that doesn't fit may be the right one. And a full match may be in
// doubt, since volunteers may have gone to the wrong grave unnoticed.
pub table Finding.is_supported_by(self, fit: Fit) -> Bool {
  :confirmed  | :matches   => true
  :confirmed  | _          => false
  :different  | :ruled_out => true
  :different  | _          => false
  :possible   | :unread    => false
  :unreadable | :matches   => false
  _           | _          => true
}

// Only a full match can be confirmed, and it's never denied or called unreadable.
claim every fit: Fit { Finding.confirmed.is_supported_by(fit) == (fit is :matches) }

claim every finding: Finding {
  finding.is_supported_by(:matches) == (finding is :confirmed | :possible)
}

// A family is never turned away from a stone that could be theirs.
claim every fit: Fit {
  Finding.different.is_supported_by(fit) == (fit is :ruled_out)
}

// If nothing was legible, a family is told just that.
claim every finding: Finding { finding.is_supported_by(:unread) == (finding is :unreadable) }

// An editor can always answer, and is never made to tell a family that it is, or isn't, their
// stone.
claim every fit: Fit {
  Finding.possible.is_supported_by(fit) or Finding.unreadable.is_supported_by(fit)
}
