// Tells an author how far a story has come towards being published.
import calls
import widgets/relative_time { RelativeTime }
import ../../share/story { Story }
import ../../src/drafts { OwnStory, Published, Sent }

pub view ProgressBadges(own: OwnStory) {
  if own.published is some(book) {
    <span class="badge" class.success={not book.is_withdrawn}>
      if book.is_withdrawn { "Withdrawn" } else { "Published" }
    </span>
  }
  if own.sent is some(sent) {
    if sent.note is none {
      <span class="badge hue-1">"With the committee"</span>
    } else {
      <span class="badge warning">"Returned"</span>
    }
  } else if own.published?.story != own.writing.story {
    <span class="badge">
      if own.published is none { "Draft" } else { "Changes not sent" }
    </span>
  }
}

// `typed` is what's in the editor, or none if that isn't valid.
pub view ProgressNotices(own: OwnStory, typed: Story?) {
  if own.sent is some(sent) {
    <SentNotice id={own.id} sent={sent} is_changed={typed != sent.story}/>
  }
  if own.published is some(book) { <PublishedNotice id={own.id} book={book}/> }
}

view SentNotice(id: Str, sent: Sent, is_changed: Bool) {
  live decision = calls.deciding_on(sent)

  if sent.note is some(note) {
    <div class="notice attention">
      <p><strong>"The committee returned this story. "</strong> {note}</p>
      <button
        type="button"
        class="small"
        on.click={await Server.drafts.drop_returned(id, @decision.seen)}
      >
        "Drop the returned copy"
      </button>
    </div>
  } else {
    <div class="notice">
      <p>
        "You sent this to the committee " <RelativeTime at={sent.at} is_past={true}/> "."
        <span class.unsaid={not is_changed}>
          " They won't see your changes unless you send it again."
        </span>
      </p>
      <button
        type="button"
        class="small"
        on.click={await Server.drafts.take_back(id, @decision.seen)}
      >
        "Take it back"
      </button>
    </div>
  }
}

view PublishedNotice(id: Str, book: Published) {
  <div class="notice">
    if book.is_withdrawn {
      <p>"The committee has withdrawn this book from the library."</p>
    } else {
      <p>
        "Published for lesson {book.lesson}. Changes here don't alter the book, but you can send them for a new edition."
      </p>
      <a href="/books/{id}">"Open the book"</a>
    }
  </div>
}
