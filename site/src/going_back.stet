// Keeps Back and Forward from showing a book that has left the library. They draw a screen from
// the results that it had when it was left, and with the link down, those stay. There are two
// checks, since each misses what the other catches.
//
// - `has_left` goes by what this tab last heard is in the library. It needs no link, so it suits
//   the shelves, and it holds for each edition that a book's page goes on to show. But if the link
//   drops, it can be behind what another screen has already shown.
// - A book's page also asks the server. That's never behind, but it's done just once, as the page
//   appears, and going back from one of its editions to another keeps the same page.
import router
import ../../src/library { Holding, OpenBook }

// ## What this tab has heard

var first_editions: Map<Text, Int>? = none

pub fn has_left(id: Str, edition: Int) -> Bool {
  held = @first_editions else return false
  first = held.get(id) else return true
  edition < first
}

// This has to be in the outermost layout, whose queries are never put back to older results.
pub view FollowHoldings() {
  live holdings = Server.library.holdings()

  task remember {
    restart on @holdings

    if @holdings is some(all) {
      @first_editions = Map.of(all, it => (it.id, it.first_edition))
    }
  }
}

// ## A book's page

// Draws `children` only while the book passes both checks. `asked_for` is the edition in the
// address, if there is one.
pub view IfStillReadable(book: OpenBook, asked_for: Int?, is_on_committee: Bool, children: view()) {
  var is_confirmed = router.arrival is not :back_forward
  var has_failed = false

  task confirm {
    while not @is_confirmed {
      fresh = await Server.library.open(book.id, asked_for) catch _ {
        @has_failed = true
        await sleep(2s)
        continue
      }

      // If there's a newer edition, this waits for the page's own query to bring it.
      @is_confirmed = fresh.edition == book.edition
      if not @is_confirmed { await sleep(1s) }
    }
  }

  // The committee may read a withdrawn book, and has to open one to put it back.
  if is_on_committee or (@is_confirmed and not has_left(book.id, book.edition)) {
    children()
  } else {
    <p class="empty">
      if @has_failed { "This book can't be opened just now." } else { "Opening the book…" }
    </p>
  }
}
