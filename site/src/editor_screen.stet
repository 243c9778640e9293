// Where an author writes. The story is checked as they type, by the code that the server uses.
import calls
import drafts as device_drafts
import editing { Draft }
import icons { Icon }
import router
import widgets/dialog
import ../../share/order { Order }
import ../../share/words
import ../../src/drafts { OwnStory }
import ../../src/lessons
import ./layout { Shell }
import ./lesson_stepper { LessonStepper }
import ./story_check { HardWords, Verdict }
import ./story_fields { StoryFields }

view EditorScreen(id: Text) at "/stories/{id}" in Shell {
  live own = await Server.drafts.one(id)
  live order = await Server.lessons.order()

  <title>{@own.writing.story.title}</title>
  <h1 class="sr-only">{@own.writing.story.title}</h1>
  <Editor own={@own} order={@order}/>
}

view Editor(own: OwnStory, order: Order) {
  var draft = Draft.of(own.writing)
  live target = @draft.target.value() else own.writing.target
  live typed_words = words.of_story(order, @draft.story.title.text(), @draft.story.text.text())
  live is_saved = @draft.value() == own.writing
  live decision = calls.deciding_on(own.writing)

  action delete() {
    skip if running

    question: Text = "Delete “{own.writing.story.title}”?"
    if await dialog.confirm(
      question,
      "This can't be undone.",
      accept: "Delete",
      is_destructive: true,
    ) {
      await Server.drafts.delete(own.id, @decision.seen)
      router.push("/stories")
    }
  }

  <form
    class="editor"
    edits={edit @draft}
    key={own.id}
    on.submit={await Server.drafts.save(own.id, form)}
  >
    <div class="row">
      <LessonStepper
        label="Writing for lesson"
        lesson={@target}
        last={order.last_lesson()}
        on.choose={@draft.target.set(value)}
      />
      <div class="row end">
        <small class="muted">
          if @is_saved { "Saved" } else { "Not saved yet" }
        </small>
        <button>"Save"</button>
        <button
          type="button"
          class="ghost icon"
          aria-label="Delete this story"
          data-tip="Delete this story"
          on.click={delete()}
        >
          <Icon name={icons.trash_2}/>
        </button>
      </div>
    </div>
    <device_drafts.Autosave name="story"/>
    <div class="with-aside">
      <div class="stack">
        <StoryFields story={edit @draft.story} order={order} lesson={@target}/>
      </div>
      <aside class="stack">
        <Verdict words={@typed_words} target={@target}/>
        <HardWords words={@typed_words} lesson={@target}/>
      </aside>
    </div>
  </form>
}
