// An author's list of their own stories.
import icons { Icon }
import router
import widgets/dialog
import widgets/relative_time { RelativeTime }
import ../../share/order { Lesson, Order, lessons_through }
import ../../src/drafts { OwnStory }
import ../../src/lessons
import ../../src/library
import ./covers { Cover }
import ./layout { Field, Shell }
import ./lesson_stepper { LessonStepper }
import ./progress { ProgressBadges }
import ./story_check { LessonBadge }
import ./story_parts { TitleLink }
import ./tiles { Tiles }

view StoriesScreen() at "/stories" in Shell {
  live stories = await Server.drafts.mine()
  live order = await Server.lessons.order()
  live books = await Server.library.books()
  live bare = lessons_through(@order.last_lesson())
    .filter(lesson => not @books.any(book => book.earliest == lesson))
  var starting_for: Lesson? = none

  <title>"My stories"</title>
  <header>
    <hgroup>
      <h1>"My stories"</h1>
      <p>"Nobody else sees a story until you send it to the committee."</p>
    </hgroup>
    <button class="primary" on.click={@starting_for = 1}>
      <Icon name={icons.plus}/>"New story"
    </button>
  </header>
  if not @bare.is_empty() {
    <BareLessons lessons={@bare} on.choose={@starting_for = value}/>
  }
  if @stories.is_empty() {
    <p class="empty">"You haven't written a story yet. Each word will be checked as you type."</p>
  }
  <ul class="story-list">
    for own in @stories { <StoryRow own={own} order={@order}/> }
  </ul>
  if @starting_for is some(lesson) {
    <NewStoryDialog order={@order} lesson={lesson} on.close={@starting_for = none}/>
  }
}

view StoryRow(own: OwnStory, order: Order) {
  live story = own.writing.story

  <li>
    <Cover picture={@story.picture}/>
    <div>
      <TitleLink title={@story.title} href="/stories/{own.id}"/>
      <small>
        "Written for lesson {own.writing.target} · Saved "
        <RelativeTime at={own.saved_at} is_past={true}/>
      </small>
    </div>
    <ProgressBadges own={own}/>
    <LessonBadge earliest={@story.earliest_lesson(order)} target={own.writing.target}/>
  </li>
}

view BareLessons(lessons: [Lesson], on.choose: Lesson) {
  <div class="notice">
    <span>"Lessons with no book of their own yet:"</span>
    <div class="row">
      for lesson in lessons {
        <button class="small" aria-label="Write for lesson {lesson}" on.click={on.choose(lesson)}>
          "{lesson}"
        </button>
      }
    </div>
  </div>
}

view NewStoryDialog(order: Order, lesson: Lesson, on.close) {
  var target: Lesson = lesson

  <dialog.Dialog aria-label="A new story" on.close={on.close()}>
    <form
      on.submit={
        // allow(unchecked-edit): this adds a story, and replaces nothing.
        id = await Server.drafts.start(@target, form)
        router.push("/stories/{id}")
      }
    >
      <h2>"A new story"</h2>
      <LessonStepper
        label="For lesson"
        lesson={@target}
        last={order.last_lesson()}
        on.choose={@target = value}
      />
      <Tiles items={order.taught_by(@target)} label="Taught by lesson {@target}"/>
      <Field
        label="Title"
        name="title"
        placeholder="You can change this later"
        class="local"
        required
        autofocus
        autocomplete="off"
        spellcheck="false"
      />
      <footer>
        <button type="button" on.click={on.close()}>"Cancel"</button>
        <button class="primary">"Start writing"</button>
      </footer>
    </form>
  </dialog.Dialog>
}
