// Keys that type a letter or a word, since a keyboard may have no ŋ or ɨ.
import ../../share/order { Item }

pub view LetterKeys(items: [Item], on.type: Text) {
  <div class="tiles keys" translate="no">
    for item in items key (item.kind, item.text()) {
      // The field keeps the focus, so that a phone's keyboard stays open.
      <button
        type="button"
        class="plain tile"
        class.whole={item.kind is :word}
        aria-label="Type the {item.kind.noun} {item.text()}"
        on.mousedown.prevent={}
        on.click={on.type(item.text())}
      >
        {item.text()}
      </button>
    }
  </div>
}
