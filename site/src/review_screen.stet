// The committee's lists of the stories that are waiting for it, and of the books that it has
// published.
import widgets/relative_time { RelativeTime }
import ../../src/review { WaitingStory }
import ../../src/shelf
import ./covers { Cover }
import ./layout { Shell }
import ./published_table { PublishedTable }
import ./story_check { LessonBadge }
import ./story_parts { TitleLink }

view ReviewScreen() at "/review" in Shell {
  live waiting = await Server.review.waiting()
  live books = await Server.shelf.books()

  <title>"Review"</title>
  <header>
    <hgroup>
      <h1>"Review"</h1>
      <p>"{@waiting.size.with_noun("story", "stories")} waiting for the committee"</p>
    </hgroup>
  </header>
  if @waiting.is_empty() {
    <p class="empty">"When an author sends a story, it will be listed here."</p>
  } else {
    <ul class="story-list">
      for story in @waiting { <WaitingRow story={story}/> }
    </ul>
  }
  if not @books.is_empty() {
    <h2>"Published books"</h2>
    <PublishedTable books={@books}/>
  }
}

view WaitingRow(story: WaitingStory) {
  <li>
    <Cover picture={story.picture}/>
    <div>
      <TitleLink title={story.title} href="/review/{story.id}"/>
      <small>"{story.author} · Sent " <RelativeTime at={story.sent_at} is_past={true}/></small>
    </div>
    <LessonBadge earliest={story.lesson}/>
  </li>
}
