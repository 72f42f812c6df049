// How text is evened out and cut into words, before it's searched for a giveaway.
import text_search
import unicode

// Text that's pasted from a web page may have soft hyphens, stress marks, or letters and digits in
// other styles.
pub fn as_it_looks(text: Str) -> Text {
  unicode
    .split_where(
      unicode.nfkc(text),
      it => unicode.is_default_ignorable(it) or unicode.mark_category(it) is not none,
    )
    .join("")
}

// A file's name or a link may have "JanNowak".
pub fn split_at_capitals(text: Str) -> Text {
  var spaced = "", follows_small_letter = false
  for character in text.chars {
    if follows_small_letter and unicode.is_upper(character) { spaced.push(' ') }
    spaced.push_char(character)
    follows_small_letter = unicode.is_lower(character)
  }

  spaced
}

pub fn words_in(text: Str) -> List<Text> {
  unicode
    .split_where(unicode.nfc(text), it => not is_in_word(it))
    .filter(word => not word.is_empty())
    .map(word => Text(word))
}

// Unicode counts the apostrophe on a Ukrainian keyboard as a letter.
pub fn is_in_word(character: Char) -> Bool { unicode.is_letter(character) and character != 'ʼ' }

// In small letters, without accent marks. text_search leaves some rare capitals as they are, so the
// case is evened out first.
pub fn plain(word: Str) -> Text { text_search.fold(unicode.fold_full(word)) }
