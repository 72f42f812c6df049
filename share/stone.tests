import ./lettering { NameLine, YearLine }
import ./request { Leeway, OtherSpellings }

pub fn hoping_for(spellings: [Str], year: Year = 1912, give_or_take: Leeway = 0) -> Hope {
  other_spellings = OtherSpellings(spellings[1..].map(it => Surname(it)))
  Hope { surname: Surname(spellings[0]), event: :died, year, other_spellings, give_or_take }
}

fn reading(surname: Str, died: Str, born: Str = "") -> Inscription {
  Inscription { surname: NameLine(surname), born: YearLine(born), died: YearLine(died) }
}

pub fn with_surnames(typed: [Str]) -> Stone { combine(typed.map(it => reading(it, "1912"))) }
pub fn with_years(typed: [Str]) -> Stone { combine(typed.map(it => reading("NOWAK", it))) }

test "a surname matches if one spelling does, and doesn't fit if none does" {
  hope = hoping_for(["Majer", "Meyer"])
  expect with_surnames([each("MAJER", "MEYER")]).fit(hope) is :matches
  expect with_surnames([each("M??ER", "MA?ER")]).fit(hope) is :possible
  expect with_surnames(["?????"]).fit_of(:surname, hope) is :unread
}

test "letters aren't pieced together from two spellings" {
  hope = hoping_for(["Majer", "Meyer"])
  expect with_surnames(["MAYER"]).fit(hope) is :ruled_out
  expect with_surnames(["MA?ER", "M?YER"]).fit(hope) is :ruled_out
}

test "readers who each saw a different one of the spellings settle neither" {
  expect with_surnames(["MAJER", "MEYER"]).fit(hoping_for(["Majer", "Meyer"])) is :possible
  expect with_surnames(["NOWAK", "NOWAKOWA"]).fit(hoping_for(["Nowak", "Nowakowa"])) is :possible
  expect with_surnames(["ŻAK", "ZAK"]).fit(hoping_for(["Schak", "Żak", "Zak"])) is :possible
}

test "a spelling without its accent mark only fits if it was given" {
  expect with_surnames(["ZAK"]).fit(hoping_for(["Schak", "Żak"])) is :ruled_out
  expect with_surnames(["ZAK"]).fit(hoping_for(["Schak", "Żak", "Zak"])) is :matches
}

test "each year in the range is compared by itself" {
  hope = hoping_for(["Nowak"], year: 1910, give_or_take: 2)
  for typed in ["1908", "1912"] { expect with_years([typed]).fit(hope) is :matches }
  for typed in ["1907", "1913", "1902", "19?5"] {
    expect with_years([typed]).fit(hope) is :ruled_out
  }

  expect with_years(["19?9"]).fit(hope) is :possible
  expect with_years(["1909", "1910"]).fit(hope) is :possible
  expect with_years(["191?"]).fit(hoping_for(["Nowak"], year: 1915, give_or_take: 5)) is :possible
}
