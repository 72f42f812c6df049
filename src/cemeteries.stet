// The note that editors keep for each cemetery.
import calls { Edit }
import unicode
import server/backend { Staff }
import ../share/cemetery { CemeteryNote, cemetery_key }
import ../share/request { Cemetery }
import ./state { State }

// This takes the cemetery that the editor saw, and not an inquiry, which may have been sent to
// another since.
export mutation save_note(
  _staff: Staff,
  edit db: State,
  cemetery: Cemetery,
  change: Edit<CemeteryNote>,
) -> CemeteryNote {
  note = change.over(db.note_at(cemetery) else "")
  if unicode.trim(note).is_empty() {
    db.cemetery_notes.remove(cemetery_key(cemetery))
    return ""
  }

  db.cemetery_notes.put(cemetery_key(cemetery), note)
  note
}
