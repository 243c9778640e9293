// What the committee can do with a book that's open.
import calls
import widgets/dialog
import ../../src/library { OpenBook }
import ../../src/shelf { Version }

pub view BookDecisions(book: OpenBook) {
  live decision = calls.deciding_on(Version {
    id: book.id,
    revision: book.revision,
    order_number: book.today_number,
  })

  action withdraw() {
    skip if running

    detail = "Teachers will no longer see any edition of it. You can put it back."
    if await dialog.confirm(
      "Withdraw this book?",
      detail,
      accept: "Withdraw it",
      is_destructive: true,
    ) {
      await Server.shelf.withdraw(@decision.seen)
    }
  }

  <section class="stack">
    <h2>"For the committee"</h2>

    // The rest of the page goes by the member's own class, which may be on an earlier order.
    <small class="muted">
      if book.lesson_today is some(lesson) {
        "Today's order puts it in lesson {lesson}."
      } else {
        "Today's order has no lesson for it."
      }
    </small>
    <div class="row">
      if book.is_withdrawn {
        <button on.click={await Server.shelf.put_back(@decision.seen)}>
          "Put it back in the library"
        </button>
      } else {
        if book.lesson_today is some(lesson) and lesson != book.lesson {
          <button on.click={await Server.shelf.approve_again(@decision.seen)}>
            "New edition for lesson {lesson}"
          </button>
        }
        <button on.click={withdraw()}>"Withdraw"</button>
      }
    </div>
  </section>
}
