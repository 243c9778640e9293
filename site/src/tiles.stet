// Letters and whole words, drawn like the cards that a teacher holds up.
import ../../share/order { Item }

pub view Tiles(items: [Item], label: Str) {
  <ul class="tiles" aria-label={label} translate="no">
    for item in items key (item.kind, item.text()) {
      <li class="tile" class.whole={item.kind is :word}>{item.text()}</li>
    }
  </ul>
}
