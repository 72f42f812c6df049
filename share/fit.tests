import ./collation { lined_up }
import ./lettering { carved }

fn fit_of(hoped: Str, typed: [Str]) -> Fit { line_fit(lined_up(typed), carved(hoped)) }

test "a name matches once every letter is settled" {
  expect fit_of("Nowak", ["NOW??"]) is :possible
  expect fit_of("Nowak", ["NOW??", "??WAK"]) is :matches
}

test "one settled letter that differs rules a name out, even by an accent mark" {
  expect fit_of("Nowak", ["???I?"]) is :ruled_out
  expect fit_of("Żak", [each("ZAK", "ŹAK")]) is :ruled_out
  expect fit_of("Wolski", ["WOŁSKI"]) is :ruled_out
}

test "a disagreement leaves room only for a letter that someone read" {
  expect fit_of(each("Żak", "Zak"), ["ŻAK", "ZAK"]) is :possible
  expect fit_of("Źak", ["ŻAK", "ZAK"]) is :ruled_out
}

test "a reading of another length doesn't fit, and keeps a match in doubt" {
  expect fit_of("Nowak", [each("NOWAKO?", "NOWA")]) is :ruled_out
  expect fit_of("Nowak", ["NOWAK", "NOWAK?"]) is :possible
  expect fit_of("Nowak", ["NOWAK?", "NOWAK"]) is :possible
  expect fit_of("Nowak", ["NOWA", "NOWAK?"]) is :ruled_out
}

test "a line that nobody could read counts neither for a name nor against it" {
  expect fit_of("Nowak", []) is :unread
  expect fit_of("Nowak", [each("", "??", "?????")]) is :unread
  expect fit_of("Nowak", ["???", "NOWAK"]) is :matches
}

test "the surname and the year both have to match, and either can rule a stone out" {
  expect together(:matches, :unread) is :possible and together(:possible, :matches) is :possible
  expect together(:matches, :ruled_out) is :ruled_out
  expect together(:ruled_out, :unread) is :ruled_out
}
