// An editor who asks for another visit may quote a reading, as in "NOW?K". One test,
// `shows_most_of`, says whether that tells too much. There are two ways to pick the text that it's
// put to, and each finds what the other can't:
// - A word has to stand by itself, but needn't be a whole spelling. It may be the start of one, as
//   in "WIŚNIE?", or half of a double name, as in "KOWAL?KA".
// - A stretch has to be as long as a whole spelling or year, but may stand next to anything, as in
//   "19?2r.". Its ? may be a hyphen, a space or a ß, as in "O?BR?EN".
import unicode
import ../share/lettering { carved, spelled }
import ../share/request { Hope }
import ./plain_text { is_in_word, plain }

// Each item is one character, in its plain form. That's a Text, since the plain form of ß is "ss".
fn shows_most_of(quoted: [Text], hoped: [Text]) -> Bool {
  var shown = 0
  for i, character in quoted {
    if character == "?" { continue }
    if i >= hoped.size or character != hoped[i] { return false }
    shown += 1
  }

  has_a_gap = shown < quoted.size
  has_a_gap and 2 * shown > hoped.size
}

// `plain_words` are the years, and the parts of each spelling. Returns the word as it was written.
pub fn find_word(text: Str, plain_words: [Text]) -> Text? {
  if not text.has('?') { return none }
  secrets = plain_words.map(word => one_by_one(word))
  for word in unicode.split_where(text, it => not (is_in_word(it) or it.is_digit() or it == '?')) {
    if not word.has('?') { continue }
    quoted = one_by_one(plain(word))
    if secrets.any(hoped => shows_most_of(quoted, hoped)) { return word }
  }

  none
}

fn one_by_one(word: Str) -> List<Text> { word.chars.map(it => "{it}") }

// This goes by the characters that a reading is compared by, and so returns the stretch in
// capitals.
pub fn find_stretch(text: Str, hope: Hope) -> Text? {
  if not text.has('?') { return none }
  characters = carved(text)
  written = each_plain(characters)
  for candidate in hope.candidates(:surname) + hope.candidates(hope.year_line()) {
    hoped = each_plain(candidate)
    for end in hoped.size..=written.size {
      start = end - hoped.size
      if shows_most_of(written[start..end], hoped) { return spelled(characters[start..end]) }
    }
  }

  none
}

fn each_plain(characters: [Char]) -> List<Text> { characters.map(it => plain("{it}")) }
