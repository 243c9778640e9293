// The committee's list of the stories that are waiting for it.
import widgets/relative_time { RelativeTime }
import ../../src/review { WaitingStory }
import ./covers { Cover }
import ./layout { Shell }
import ./story_check { LessonBadge }

view ReviewScreen() at "/review" in Shell {
  live waiting = await Server.review.waiting()

  <title>"Review"</title>
  <header>
    <hgroup>
      <h1>"Review"</h1>
      <p>"{@waiting.size.with_noun("story", "stories")} waiting for the committee"</p>
    </hgroup>
  </header>
  if @waiting.is_empty() {
    <p class="empty">"When an author sends a story, it will be listed here."</p>
  } else {
    <ul class="story-list">
      for story in @waiting { <WaitingRow story={story}/> }
    </ul>
  }
}

view WaitingRow(story: WaitingStory) {
  <li>
    <Cover picture={story.picture}/>
    <div>
      <a class="local" translate="no" href="/review/{story.id}">{story.title}</a>
      <small>"{story.author} · Sent " <RelativeTime at={story.sent_at} is_past={true}/></small>
    </div>
    <LessonBadge earliest={story.lesson}/>
  </li>
}
