// A field with a row of keys under it, for people whose keyboard has no Polish letters.
import browser
import form_state

// `name` is also the field's id, and `form_id` is that of the form that it's in.
pub view LetterField(label: Str, name: HtmlName, form_id: Str, keys: Str, ...input) {
  var field: HTMLInputElement? = none

  fn press(key: Str) {
    input = @field else return
    await type_key(form_id, name, key, input.value, input.selection_start, input.selection_end)
  }

  <div>
    <label>
      {label}
      <input
        id={name}
        name={name}
        lang="pl"
        dir="auto"
        spellcheck="false"
        autocomplete="off"
        on.mount={@field = element}
        ...
      />
    </label>
    <Keys keys={keys} on.press={await press(value)}/>
  </div>
}

// The same, for several lines.
pub view LetterArea(label: Str, name: HtmlName, form_id: Str, keys: Str, ...textarea) {
  var field: HTMLTextAreaElement? = none

  fn press(key: Str) {
    area = @field else return
    await type_key(form_id, name, key, area.value, area.selection_start, area.selection_end)
  }

  <div>
    <label>
      {label}
      <textarea
        id={name}
        name={name}
        lang="pl"
        dir="auto"
        spellcheck="false"
        autocomplete="off"
        on.mount={@field = element}
        ...
      ></textarea>
    </label>
    <Keys keys={keys} field_label={label} on.press={await press(value)}/>
  </div>
}

// `field_label` tells these keys from another row in the same form.
view Keys(keys: Str, field_label: Str? = none, on.press: Text) {
  <div class="keys" role="group" aria-label="Special letters">
    for key in keys.chars {
      <button
        type="button"
        aria-label={field_label.map(label => "{key} in {label}")}
        on.pointerdown.prevent={}
        on.click={await on.press("{key}")}
      >
        "{key}"
      </button>
    }
  </div>
}

// A key replaces the selection, as one on a keyboard would.
fn type_key(form_id: Str, name: HtmlName, key: Str, text: Str, start: Int?, end: Int?) {
  before = "{String.slice(text, 0, start else 0)}{key}"
  after = String.slice(text, end else 0, text.utf16_size())
  await form_state.enter(form_id, name, "{before}{after}")
  Window.place_caret(name, before)
}
