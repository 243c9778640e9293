// Where an author writes. The story is checked as they type, by the code that the server uses.
import calls { Edit }
import drafts as device_drafts
import editing { Draft }
import icons { Icon }
import router
import widgets/dialog
import ../../share/order { Order }
import ../../share/story { Story }
import ../../share/words
import ../../src/drafts { OwnStory, Writing }
import ../../src/lessons
import ./layout { Shell }
import ./lesson_stepper { LessonStepper }
import ./progress { ProgressNotices }
import ./story_check { HardWords, Verdict }
import ./story_fields { ExtraFields, StoryFields }
import ./story_parts { TabTitle, TitleText, quoted_title }
import ./word_bank { WordBank }

view EditorScreen(id: Text) at "/stories/{id}" in Shell {
  live own = await Server.drafts.one(id)
  live order = await Server.lessons.order()

  <TabTitle title={@own.writing.story.title}/>
  <h1 class="sr-only"><TitleText title={@own.writing.story.title}/></h1>
  <Editor own={@own} order={@order}/>
}

view Editor(own: OwnStory, order: Order) {
  var draft = Draft.of(own.writing)
  live target = @draft.target.value() else own.writing.target
  live typed = @draft.story.value()
  live typed_words = words.of_story(order, @draft.story.title.text(), @draft.story.text.text())

  action save(change: Edit<Writing>, and_send: Bool = false) {
    skip if running

    if and_send {
      await Server.drafts.send(own.id, change, own.sent)
    } else {
      await Server.drafts.save(own.id, change)
    }
  }

  <form class="editor" edits={edit @draft} key={own.id} on.submit={save(form)}>
    <div class="row">
      <LessonStepper
        label="Writing for lesson"
        lesson={@target}
        last={order.last_lesson()}
        on.choose={@draft.target.set(value)}
      />
      <div class="row end">
        <small class="muted save-status">
          if @draft.value() == own.writing { "Saved" } else { "Not saved yet" }
        </small>
        <button>"Save"</button>
        <button
          class="primary"
          name="and_send"
          value="true"
          disabled={is_already_sent(own, @typed)}
        >
          "Send to committee"
        </button>
        <DeleteButton own={own}/>
      </div>
    </div>
    <device_drafts.Autosave name="story"/>
    <ProgressNotices own={own} typed={@typed}/>
    <div class="with-aside">
      <div class="stack">
        <StoryFields story={edit @draft.story} order={order} lesson={@target}/>
      </div>
      <aside class="stack">
        <Verdict words={@typed_words} target={@target}/>
        <HardWords words={@typed_words} lesson={@target}/>
        <WordBank lesson={@target}/>
      </aside>
      <div class="stack"><ExtraFields story={edit @draft.story}/></div>
    </div>
  </form>
}

fn is_already_sent(own: OwnStory, typed: Story?) -> Bool {
  if own.sent is some(sent) and sent.note is none and typed == sent.story { return true }
  own.published is some(book) and typed == book.story
}

view DeleteButton(own: OwnStory) {
  live decision = calls.deciding_on(own)

  action delete() {
    skip if running

    question: Text = "Delete {quoted_title(own.writing.story)}?"
    detail = if own.published is none {
      "This can't be undone."
    } else {
      "The book stays as it was published, but you won't be able to correct it."
    }

    if await dialog.confirm(question, detail, accept: "Delete", is_destructive: true) {
      await Server.drafts.delete(own.id, @decision.seen)
      router.push("/stories")
    }
  }

  <button
    type="button"
    class="ghost icon"
    aria-label="Delete this story"
    data-tip="Delete this story"
    on.click={delete()}
  >
    <Icon name={icons.trash_2}/>
  </button>
}
