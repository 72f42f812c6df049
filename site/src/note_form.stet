// The form in which an editor writes a cemetery's note.
import editing { Draft }
import widgets/toasts
import ../../share/cemetery { CemeteryNote, cemetery_key }
import ../../share/request { Cemetery }
import ../../src/cemeteries

pub view NoteForm(cemetery: Cemetery, note: CemeteryNote) {
  var draft = Draft.of(note)

  // The key keeps what was typed for one cemetery from being saved for another.
  <form
    class="card note-form"
    edits={edit @draft}
    key={cemetery_key(cemetery)}
    on.submit={
      await Server.cemeteries.save_note(cemetery, form)
      toasts.show("The cemetery's note has been saved.", kind: :success)
    }
  >
    <h2>"Note for {cemetery}"</h2>
    <p class="muted">
      "This note is shared by all the graves at this cemetery. Volunteers see it above the reading form, so leave out anything that hints at a name or a year."
    </p>
    <div>
      <label>
        "Cemetery note"
        <textarea
          rows="4"
          dir="auto"
          value={edit @draft}
          placeholder="Which gate to use, when it's locked, and where to get the key"
        ></textarea>
      </label>
      <small class="muted">"Up to 500 characters. Save it blank to clear it."</small>
    </div>
    <footer><button>"Save note"</button></footer>
  </form>
}
