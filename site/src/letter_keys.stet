// Keys that type a letter or a word, since a keyboard may have no ŋ or ɨ.
import browser
import ../../share/order { Item }

pub view LetterKeys(items: [Item], on.type: Text) {
  <div class="tiles keys" translate="no">
    for item in items key (item.kind, item.text()) {
      // The field keeps the focus, so that a phone's keyboard stays open.
      <button
        type="button"
        class="plain tile"
        class.whole={item.kind is :word}
        aria-label="Type the {item.kind.noun} {item.text()}"
        on.mousedown.prevent={}
        on.click={on.type(item.text())}
      >
        {item.text()}
      </button>
    }
  </div>
}

// Returns the textarea's text with `typed` in place of its selection, and moves the caret past
// that.
pub fn type_into(id: Str, typed: Str) -> Text {
  field = document.get_element_by_id(id)?.as<HTMLTextAreaElement>()
    else panic("the editor draws this field")
  before: Text = "{String.slice(field.value, 0, field.selection_start)}{typed}"
  Window.place_caret(id, before)
  "{before}{String.slice(field.value, field.selection_end, field.value.utf16_size())}"
}
