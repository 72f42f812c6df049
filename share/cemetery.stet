// A cemetery's standing note, and which names are of the same cemetery.
import unicode

pub type CemeteryNote = Text where it.char_count() <= 500, "Keep the note to 500 characters."

// Two names have the same key if they differ only in case, or in extra spaces. A letter is the same
// letter whether or not its accent was typed separately. Notes are saved under this key, so
// changing it takes a migration.
pub fn cemetery_key(name: Str) -> Text { unicode.name_key(unicode.words(name).join(" ")) }

// The code of the refusal to send volunteers to a cemetery whose note would give the hope away.
pub const telling_note = "telling_note"
