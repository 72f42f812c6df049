import ./lettering { carved, spelled }

pub fn lined_up(typed: [Str]) -> List<Lineup> { line_up(typed.map(line => carved(line))) }

// Writes each lineup as text, with the sides of a disagreement in brackets.
fn combined(typed: [Str]) -> List<Text> {
  lined_up(typed).map(lineup => lineup.cells.map(written).join(""))
}

fn written(cell: Cell) -> Text {
  match cell {
    :unread => "?"
    :settled(letter) => "{letter}"
    :disputed(letters) => "[{spelled(letters)}]"
  }
}

test "readings fill each other's gaps" { expect combined(["N?W??", "?O??K", "no???"]) == ["NOW?K"] }

test "a majority doesn't settle a character" {
  expect combined(["NOWAK", "NOWAK", "NOWAK", "NOW?K", "NOWIK"]) == ["NOW[AI]K"]
}

test "a letter with an accent mark disagrees with the plain one" {
  expect combined(["ĄĆĘŁ", "ACEL"]) == ["[ĄA][ĆC][ĘE][ŁL]"]
  expect combined(["ŃÓŚ", "NOS"]) == ["[ŃN][ÓO][ŚS]"]
  expect combined(["Żak", "Źak", "Zak"]) == ["[ŻŹZ]AK"]
}

test "length is counted in letters, however they were typed" {
  expect combined(["ŻÓŁW", "????", "z\u{307}o\u{301}?w"]) == ["ŻÓŁW"]
}

test "readings of different lengths are kept apart" {
  expect combined(["NOW?K", "NOWACKI", "?OWAK"]) == ["NOWAK", "NOWACKI"]
}

test "a line that was left out isn't a reading" {
  expect combined([]).is_empty() and combined(["", " "]).is_empty()
  expect combined(["", "19?2"]) == ["19?2"]
}
