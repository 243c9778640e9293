// Where the committee reads a story that was sent, and publishes it or returns it.
import calls
import router
import widgets/relative_time { RelativeTime }
import widgets/toasts
import ../../share/order { Lesson, Order, max_lesson }
import ../../share/story { Story }
import ../../src/review { Proposal }
import ./layout { Shell }
import ./marked_text { MarkedText }
import ./story_check { HardWords, Verdict }
import ./story_parts { StoryChanges, StoryHeading, Translation }
import ./tiles { Tiles }

view ProposalScreen(id: Text) at "/review/{id}" in Shell {
  live found = await Server.review.proposal(id)

  <title>"Review"</title>
  if @found is some(proposal) {
    <Decision proposal={proposal}/>
  } else {
    <div class="empty">
      <p>"This story is no longer waiting. It has been published, returned or taken back."</p>
      <a href="/review">"See what's waiting"</a>
    </div>
  }
}

view Decision(proposal: Proposal) {
  live story = proposal.story
  live earliest = @story.earliest_lesson(proposal.order)
  live decision = calls.deciding_on(proposal)

  <StoryHeading story={@story}>
    view byline() {
      "Sent by {proposal.author} " <RelativeTime at={proposal.sent_at} is_past={true}/>
    }
    if @earliest is some(lesson) {
      <button
        class="primary"
        on.click={
          await Server.review.publish(@decision.seen)
          finish("It's in the library, for lesson {lesson}.")
        }
      >
        "Publish for lesson {lesson}"
      </button>
    }
  </StoryHeading>
  if proposal.is_withdrawn {
    <div class="notice attention">
      <p>"This book has been withdrawn. Publishing this puts it back in the library."</p>
    </div>
  }
  <div class="with-aside">
    <div class="stack">
      <ol class="pages local" translate="no">
        for i, page in @story.pages() key i {
          <li class="story-text">
            <MarkedText text={page} order={proposal.order} lesson={max_lesson}/>
          </li>
        }
      </ol>
      if proposal.replaces is some(last) {
        <h2>"Changes since the last edition"</h2>
        <StoryChanges before={last} after={@story}/>
      }
    </div>
    <aside class="stack">
      <Findings story={@story} order={proposal.order} earliest={@earliest}/>
      <form
        on.submit={
          await Server.review.send_back(@decision.seen, form)
          finish("It has gone back to {proposal.author}.")
        }
      >
        <div>
          <label>"Not ready? Tell the author why" <textarea name="note" rows="3"></textarea></label>
        </div>
        <button>"Return to author"</button>
      </form>
    </aside>
  </div>
}

fn finish(message: Str) {
  toasts.show(message, kind: :success)
  router.push("/review")
}

view Findings(story: Story, order: Order, earliest: Lesson?) {
  live words = story.words(order)
  live lesson = earliest else Lesson.of(order.last_lesson()) else 1

  <Verdict words={@words} target={@lesson}/>
  <HardWords words={@words} lesson={@lesson}/>
  <section class="stack">
    <h2>"Taught by lesson {@lesson}"</h2>
    <Tiles items={order.taught_by(@lesson)} label="Taught so far"/>
  </section>
  <Translation text={story.translation}/>
}
