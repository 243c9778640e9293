// What this tab last heard is in the library. Back and Forward draw a screen from the results that
// it had when it was left, so a screen that shows a teacher a book has to ask here too.
import ../../src/library { Holding }

var first_editions: Map<Text, Int>? = none

pub fn has_left(id: Str, edition: Int) -> Bool {
  held = @first_editions else return false
  first = held.get(id) else return true
  edition < first
}

// This has to be in the outermost layout, whose queries are never put back to older results.
pub view FollowHoldings() {
  live holdings = Server.library.holdings()

  task remember {
    restart on @holdings

    if @holdings is some(all) {
      @first_editions = Map.of(all, it => (it.id, it.first_edition))
    }
  }
}
