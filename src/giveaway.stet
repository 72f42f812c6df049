// Finds the hoped-for name or year in text that's meant for volunteers. Unlike the comparison of
// readings, this ignores accent marks and endings, since "Wisniewscy" gives away "Wiśniewska".
import text_search
import unicode
import ../share/brief { Brief }
import ../share/request { Hope }

// The endings that a surname takes in Polish, without their accent marks, and English plurals.
const endings = """
  a e i o u y s as is ej em ie im om ow ym ach ami ego emu ich iej imi owa owi ych ymi
  iego iemu owej owie owna owny
  """

// Returns the name of a field that gives the hope away, and the word in it that does.
pub fn find_in_brief(brief: Brief, hope: Hope) -> (Text, Text)? {
  if find(brief.cemetery, hope) is some(word) { return ("cemetery", word) }
  if find(brief.plot, hope) is some(word) { return ("plot", word) }
  if find(brief.directions, hope) is some(word) { return ("directions", word) }
  none
}

// Returns the first word or number in `text` that would tell a volunteer what's hoped for.
fn find(text: Str, hope: Hope) -> Text? {
  stems = name_parts(hope.surname).flat_map(part => stems_of(part))
  word = words_in(text).first_where(word => stems.any(stem => is_form_of(word, stem)))
  if word is not none { return word }

  year = "{hope.year}"
  if unicode.split_where(text, it => not it.is_digit()).has(year) { year } else { none }
}

fn words_in(text: Str) -> List<Text> {
  unicode.split_where(unicode.nfc(text), it => not unicode.is_letter(it)).map(word => Text(word))
}

// Either half of a double name gives it away, but a particle such as "de" doesn't.
fn name_parts(surname: Str) -> List<Text> {
  parts = words_in(surname).map(word => text_search.fold(word)).filter(part => not part.is_empty())
  long_parts = parts.filter(part => part.char_count() > 2)
  if long_parts.is_empty() { parts } else { long_parts }
}

fn stems_of(name: Str) -> List<Text> {
  var stems: List<Text> = [name]

  // Kowalski has Kowalska and Kowalscy, Marek has Marka, and Wróbel has Wróbla.
  changes = [
    ("a", ""), ("e", ""), ("i", ""), ("o", ""), ("y", ""),
    ("ki", "c"), ("ka", "c"), ("ek", "k"), ("el", "l"), ("ec", "c"), ("iec", "c"),
  ]

  for (ending, replacement) in changes {
    if name.strip_suffix(ending) is some(root) and root.size > 1 {
      stems.push("{root}{replacement}")
    }
  }

  stems
}

fn is_form_of(word: Str, stem: Str) -> Bool {
  folded = text_search.fold(word)
  ending = folded.strip_prefix(stem) else return false
  ending.is_empty() or unicode.words(endings).has(ending)
}
