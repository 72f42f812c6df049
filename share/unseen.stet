import unicode

// Unlike `is_blank`, this looks past a character that takes no room, such as the zero-width space
// that comes along with pasted text.
pub fn shows_nothing(text: Str) -> Bool {
  text.chars.all(it => {
    it.is_space() or unicode.is_default_ignorable(it) or unicode.category(it) is :control
  })
}
