// A book as children see it: a page at a time in large type, or on paper.
import icons { Icon }
import widgets/dialog
import ../../share/story { Story }
import ../../src/library { OpenBook }
import ./covers { Cover }
import ./story_parts { TitleText }

pub view BigBook(story: Story, on.close) {
  live pages = story.pages()
  var number = 0  // The cover is page 0.

  fn turn(step: Int) {
    @number = (@number + step).clamp(0, @pages.size)
    Window.scroll("big-page", 0, 0)
  }

  <dialog.Dialog
    class="big-book"
    aria-label="Reading together"
    on.close={on.close()}
    on.keydown.left={turn(-1)}
    on.keydown.right={turn(1)}
  >
    <button class="ghost icon" aria-label="Close the book" on.click={on.close()}>
      <Icon name={icons.x}/>
    </button>
    <div id="big-page" class="big-page local" translate="no" aria-live="polite">
      if @number == 0 { <Cover picture={story.picture}/> }
      <p>
        if @pages.get(@number - 1) is some(page) {
          {page}
        } else {
          <TitleText title={story.title}/>
        }
      </p>
    </div>

    // A button that's really disabled would lose the focus, and the arrow keys with it.
    <div class="row">
      <button aria-label="Previous page" aria-disabled={@number == 0} on.click={turn(-1)}>
        <Icon name={icons.arrow_left}/>
      </button>
      <span class="muted">
        if @number == 0 { "Cover" } else { "Page {@number} of {@pages.size}" }
      </span>
      <button
        aria-label="Next page"
        aria-disabled={@number >= @pages.size}
        autofocus
        on.click={turn(1)}
      >
        <Icon name={icons.arrow_right}/>
      </button>
    </div>
  </dialog.Dialog>
}

// This shows only on paper, where it takes the screen's place. Each page has a frame to draw in.
pub view PrintedBook(book: OpenBook, lesson_label: Str) {
  <div class="printed-book local" translate="no">
    <div>
      <Cover picture={book.story.picture}/>
      <p><TitleText title={book.story.title}/></p>
      <small>"{book.author} · {lesson_label} · Edition {book.edition}"</small>
    </div>
    for i, page in book.story.pages() key i {
      <div><div class="frame"></div><p>{page}</p><small>"{i + 1}"</small></div>
    }
  </div>
}
