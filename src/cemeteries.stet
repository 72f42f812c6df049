// The note that editors keep for each cemetery.
import calls { Edit }
import server/backend { Staff }
import ../share/cemetery { CemeteryNote, cemetery_key }
import ../share/request { Cemetery }
import ../share/unseen { shows_nothing }
import ./access
import ./giveaway
import ./state { State }

// This is blank if the cemetery has none.
export query read_note(_staff: Staff, db: State, cemetery: Cemetery) -> CemeteryNote {
  db.note_at(cemetery) else ""
}

// This takes the cemetery that the editor saw, and not an inquiry, which may have been sent to
// another since.
export mutation save_note(
  staff: Staff,
  edit db: State,
  cemetery: Cemetery,
  change: Edit<CemeteryNote>,
) -> CemeteryNote {
  // No visit, reading or answer changes, and nor does another cemetery's note.
  claim identical(db, State { ..old db, cemetery_notes: db.cemetery_notes })
  claim db.cemetery_notes.differs_only_at(old db.cemetery_notes, cemetery_key(cemetery))

  note = change.over(db.note_at(cemetery) else "")
  if shows_nothing(note) {
    db.cemetery_notes.remove(cemetery_key(cemetery))
    return ""
  }

  for number in db.numbers_visiting_at(cemetery_key(cemetery)) {
    word = giveaway.find(note, access.any_request(db, staff, number).request.hope) else continue
    fail calls.invalid(
      "“{word}” would tell volunteers what the family hopes to find in inquiry no. {number}. Put it another way."
    )
  }

  db.cemetery_notes.put(cemetery_key(cemetery), note)
  note
}
