import ./collation { lined_up }
import ./lettering { carved }

fn fit_of(hoped: Str, typed: [Str]) -> Fit { line_fit(lined_up(typed), carved(hoped)) }

test "a name matches once every letter is settled" {
  expect fit_of("Nowak", ["NOW??"]) is :possible
  expect fit_of("Nowak", ["NOW??", "??WAK"]) is :matches
}

test "one settled letter that differs rules a name out, even by an accent mark" {
  expect fit_of("Nowak", ["???I?"]) is :ruled_out
  expect fit_of("Żak", [each("ZAK", "ŹAK")]) is :ruled_out
  expect fit_of("Wolski", ["WOŁSKI"]) is :ruled_out
}

test "a disagreement leaves room only for a letter that someone read" {
  expect fit_of(each("Żak", "Zak"), ["ŻAK", "ZAK"]) is :possible
  expect fit_of("Źak", ["ŻAK", "ZAK"]) is :ruled_out
}

test "a reading of another length doesn't fit, and keeps a match in doubt" {
  expect fit_of("Nowak", [each("NOWAKO?", "NOWA")]) is :ruled_out
  expect fit_of("Nowak", ["NOWAK", "NOWAK?"]) is :possible
  expect fit_of("Nowak", ["NOWAK?", "NOWAK"]) is :possible
  expect fit_of("Nowak", ["NOWA", "NOWAK?"]) is :ruled_out
}

test "a line that nobody could read counts neither for a name nor against it" {
  expect fit_of("Nowak", []) is :unread
  expect fit_of("Nowak", [each("", "??", "?????")]) is :unread
  expect fit_of("Nowak", ["???", "NOWAK"]) is :matches
}

test "the surname and the year both have to match, and either can rule a stone out" {
  expect together(:matches, :unread) is :possible and together(:possible, :matches) is :possible
  expect together(:matches, :ruled_out) is :ruled_out
  expect together(:ruled_out, :unread) is :ruled_out
}

test "spaces next to a hyphen don't count, but a space alone isn't a hyphen" {
  hoped = each("Nowak-Kowalska", "Nowak - Kowalska")
  typed: [Str] = ["NOWAK - KOWALSKA", "NOWAK-KOWALSK?"]
  expect lined_up(typed).map(it => it.cells.size) == [14]
  expect fit_of(hoped, typed) is :matches and fit_of(hoped, typed[..1]) is :matches
  expect fit_of(hoped, ["NOWAK KOWALSKA"]) is :ruled_out
}

test "the Ukrainian apostrophe is a plain one" {
  expect fit_of("Лук'яненко", ["ЛУК\u{2bc}ЯНЕНКО"]) is :matches
  expect fit_of("Лук\u{2bc}яненко", ["ЛУК'ЯНЕНКО"]) is :matches
}

test "a worn hyphen only fits if it's typed with no spaces" {
  expect fit_of("Nowak-Kowalska", ["NOWAK?KOWALSKA"]) is :possible
  expect fit_of("Nowak-Kowalska", ["NOWAK ? KOWALSKA"]) is :ruled_out
}

test "other marks that look like an apostrophe are letters" {
  expect fit_of("O'Brien", [each("O\u{2bb}BRIEN", "O\u{2b9}BRIEN")]) is :ruled_out
}
