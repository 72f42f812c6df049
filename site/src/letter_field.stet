// A field with a row of keys under it, for people whose keyboard has no Polish letters.
import browser
import form_state

// `name` is also the field's id, and `form_id` is that of the form that it's in.
pub view LetterField(label: Str, name: HtmlName, form_id: Str, keys: Str, ...input) {
  var field: HTMLInputElement? = none

  // A key replaces the selection, as one on a keyboard would.
  fn press(key: Str) {
    input = @field else return
    text = input.value
    before = "{String.slice(text, 0, input.selection_start else 0)}{key}"
    after = String.slice(text, input.selection_end else 0, text.utf16_size())
    await form_state.enter(form_id, name, "{before}{after}")
    Window.place_caret(name, before)
  }

  <div>
    <label>
      {label}
      <input
        id={name}
        name={name}
        lang="pl"
        dir="auto"
        spellcheck="false"
        autocomplete="off"
        on.mount={@field = element}
        ...
      />
    </label>
    <div class="keys" role="group" aria-label="Special letters">
      for key in keys.chars {
        <button type="button" on.pointerdown.prevent={} on.click={await press("{key}")}>
          "{key}"
        </button>
      }
    </div>
  </div>
}
