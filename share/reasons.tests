import ./collation { lined_up }
import ./lettering { carved }
import ./stone { hoping_for, with_surnames, with_years }

fn why(hoped: Str, typed: [Str]) -> Text { explain(lined_up(typed), carved(hoped)) }

test "each character is counted once" {
  expect why("Kowalczyk", ["KOW?L???U", "KAW?L?Z??"])
    == "4 of 9 characters agree, 1 different, 1 disputed, 3 illegible."
}

test "a near miss is pointed out, but only if nothing else differs" {
  expect why("Żołądek", ["ZOLADEK"])
    == "4 of 7 characters agree, 3 different. Only accent marks differ."
  expect why("Żołądek", ["ZOLADAK"]) == "3 of 7 characters agree, 4 different."
  expect why("Górska", ["GÓRSKI"]).ends_with("as between a man's name and a woman's.")
  expect why("Górska", ["GARSKI"]) == "4 of 6 characters agree, 2 different."
}

test "a near miss is pointed out when readers disagree on the accent, or both kinds are there" {
  expect why("Żak", ["ZAK", "ŹAK"]).ends_with("Only accent marks differ.")
  expect why("Górska", ["GORSKI"]).contains("accent marks and the ending")
}

test "any two readings that differ from the name just by accents or its ending are a near miss" {
  starts: [Str] = ["ŻÓ", "ŻO", "ZÓ", "ŹO", "?O", "??"]
  ends: [Str] = ["A", "Ą", "I", "?"]
  readings = ["{each(starts)}RSK{each(ends)}", "{each(starts)}RSK{each(ends)}"]
  is_ruled_out = fit.line_fit(lined_up([readings[0], readings[1]]), carved("Żórska")) is :ruled_out
  expect why("Żórska", [readings[0], readings[1]]).contains("Only") == is_ruled_out

  // One letter that's really another is enough to make it no near miss.
  expect not why("Żórcka", [readings[0], readings[1]]).contains("Only")
}

test "lengths that don't agree are explained" {
  expect why("Nowak", ["NOWACKI", "?????"]) == "No legible reading has 5 characters."
  expect why("Nowak", ["NOWACKI", "NOWAK"])
    == "5 of 5 characters agree. Some readers counted another length."
  expect why("Nowak", ["???"]) == "Nobody has made out any of it."
}

fn years_for(year: Year, give_or_take: Int, typed: [Str]) -> List<Int> {
  hope = hoping_for(["Nowak"], year: year, give_or_take: give_or_take)
  fitting_years(with_years(typed), hope).map(it => Int(it))
}

test "just the years that match or could fit are listed" {
  expect years_for(1910, 2, ["1908"]) == [1908] and years_for(1910, 2, ["19?9"]) == [1909]
  expect years_for(1910, 2, ["1909", "1910"]) == [1909, 1910]
  expect years_for(1910, 2, [each("1913", "19?5", "????")]) == []
  expect years_for(1915, 5, ["191?"]) == List.filled_by(10, i => 1910 + i)
}

fn missed(spellings: [Str], typed: Str) -> List<Text> {
  missed_forms(with_surnames([typed]), hoping_for(spellings)).map(it => Text(it.spelling))
}

test "a form that was left out is a near miss, if it fits and no spelling does" {
  expect missed(["Nowak"], "NOWAKOWA") == ["Nowakowa"]
  expect missed(["Nowak"], "NOWAK????") == ["Nowakówna", "Nowakowie"]
  expect missed(["Kowalski", "Kowalska"], "KOWALSCY") == ["Kowalscy"]
  expect missed(["Kowalski"], each("KOWALS??", "????????", "KOWALSKO")) == []
  expect missed(["Nowak", "Nowakowie"], "NOWAK????") == []
  expect missed(["Sikora", "Nowak"], "NOWAKOWA") == []
}
