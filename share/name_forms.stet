// The regular Polish forms of a surname, which a stone may have in its place.
import unicode
import ./lettering { Surname }

pub data NameForm { key spelling: Surname, meaning: Text }

const consonants = ascii_set("bcdfghjklmnpqrstvwxz")
const the_family = "the family, or a married couple"
const of_the_family = "“of the family”, as on a shared grave"

// `typed` may be anything that's in the form's field. What isn't a surname gets no forms, and a
// form that's too long for one is left out.
pub fn suggested(typed: Str) -> List<NameForm> {
  surname = Surname.of(typed) else return []
  name = unicode.nfc(unicode.trim(surname))
  is_in_capitals = unicode.upper(name) == name
  (replaced, endings) = endings_for(name.lower_ascii())
  endings.filter_map(((ending, meaning)) => {
    written = if is_in_capitals { unicode.upper(ending) } else { Text(ending) }
    spelling = try Surname.of("{name[..name.size - replaced]}{written}")
    some(NameForm { spelling, meaning })
  })
}

// Returns how many of a name's last letters give way, and each ending with its meaning.
fn endings_for(name: Str) -> (Int, List<(Text, Text)>) {
  if ["ski", "cki", "dzki"].any(ending => name.ends_with(ending)) {
    return (2, [("ka", "a woman"), ("cy", the_family), ("kich", of_the_family)])
  }

  if ["ska", "cka", "dzka"].any(ending => name.ends_with(ending)) {
    return (2, [("ki", "a man"), ("cy", the_family), ("kich", of_the_family)])
  }

  if name.ends_with("ek") { return (2, after_a_consonant("k")) }
  if name.bytes.last() is some(letter) and consonants.has(letter) {
    return (0, after_a_consonant(""))
  }

  (0, [])
}

fn after_a_consonant(start: Str) -> List<(Text, Text)> {
  [
    ("{start}owa", "a wife or widow"),
    ("{start}ówna", "an unmarried daughter"),
    ("{start}owie", the_family),
    ("{start}ów", of_the_family),
  ]
}
