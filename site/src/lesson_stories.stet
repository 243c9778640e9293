// The number of stories beside each lesson, which opens to list them.
import icons { Icon }
import ../../share/order { Lesson, Order }
import ../../src/lesson_stories { PlacedStory, Placement }
import ./story_parts { TitleLink }

// The stories for the teaching order that's shown, which is the plan if it has no number.
//
// A save waits for every live query on the screen, and placing the stories can take seconds. So
// only their stamp is live, and a task asks for the rest.
pub helper story_lists(shown: Order, order_number: Int?, is_on_committee: Bool) {
  live stamp = Server.lesson_stories.stamp()
  var latest: Placement? = none
  var last_failure: Text? = none

  pub live stories = placed_in(shown, @latest)
  pub live failure: Text? = @last_failure else @stamp.failure?.message
  pub live may_review = is_on_committee

  task count {
    run while @stamp is not none
    restart on @stamp, shown, order_number

    @last_failure = none
    loop {
      found = await ask_for(order_number) catch failure {
        (@latest, @last_failure) = (none, some(failure.message))
        await sleep(15s)
        continue
      }

      (@latest, @last_failure) = (some(found), none)
      if found.stamp == @stamp and found.order == shown { return }

      // It's from after a change that the page hasn't heard of, and won't if that has been undone.
      await sleep(2s)
    }
  }
}

fn ask_for(order_number: Int?) -> Placement {
  number = order_number else return await Server.lesson_stories.in_plan()
  await Server.lesson_stories.in_order(number)
}

// Stories that were placed in one order are never shown beside another's lessons.
fn placed_in(shown: Order, placement: Placement?) -> List<PlacedStory>? {
  claim if placement is some(found) and found.order == shown {
    result == found.stories
  } else {
    result is none
  }

  if placement?.order == shown { placement?.stories } else { none }
}

fn under(stories: [PlacedStory], lesson: Lesson?) -> List<PlacedStory> {
  claim every story in result { stories.has(story) and story.earliest == lesson }
  claim result.size == stories.count(story => story.earliest == lesson)

  stories.filter(story => story.earliest == lesson)
}

// Without a lesson, these are the stories that fit none.
pub view LessonStories(lists: story_lists, lesson: Lesson?) {
  live listed = lists.stories.map(stories => under(stories, lesson))
  live place: Text = if lesson is some(number) { "lesson {number}" } else { "no lesson" }
  var is_open = false

  match @listed {
    none => <span class="story-count muted">
      if lists.failure is none { "Counting…" } else { "Not counted" }
    </span>
    some(stories) if stories.is_empty() => <span class="story-count muted">"No stories"</span>
    some(stories) => {
      count = stories.size.with_noun("story", "stories")
      <button
        class="story-count ghost small"
        aria-label="{count} for {@place}"
        aria-expanded={@is_open}
        on.click={@is_open = not @is_open}
      >
        {count} <Icon name={icons.chevron_down}/>
      </button>
      if @is_open {
        <ul class="lesson-stories" aria-label="Stories for {@place}">
          for story in stories { <StoryRow story={story} may_review={lists.may_review}/> }
        </ul>
      }
    }
  }
}

// This goes below the lessons.
pub view UnfitStories(lists: story_lists) {
  <ul class="lessons unfit">
    <li><h3>"Stories that fit no lesson"</h3><LessonStories lists={lists} lesson={none}/></li>
  </ul>
  if lists.failure is some(reason) {
    <p class="muted" role="status">"The stories couldn't be counted. {reason}"</p>
  }
}

view StoryRow(story: PlacedStory, may_review: Bool) {
  live section: Literal = match story.stage {
    :in_library => "books"
    :waiting if may_review => "review"
    :waiting | :draft => "stories"
  }

  <li>
    <div>
      <TitleLink title={story.title} href="/{@section}/{story.id}"/>
      <small class="muted">{story.author}</small>
    </div>
    match story.stage {
      :in_library => <span class="badge success">"In the library"</span>
      :waiting => <span class="badge hue-1">"Waiting"</span>
      :draft => <span class="badge">"Draft"</span>
    }
  </li>
}
