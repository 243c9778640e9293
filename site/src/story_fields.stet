// The fields that a story is typed into.
import editing { Draft }
import ../../share/order { Lesson, Order }
import ../../share/story { Story }
import ./covers { PictureField }
import ./letter_keys { LetterKeys, type_into }
import ./marked_text { Highlighter }

pub view StoryFields(edit story: Draft<Story>, order: Order, lesson: Lesson) {
  var is_in_title = false

  fn type_text(typed: Str) {
    if @is_in_title {
      editing.enter(edit @story.title, type_into("title", typed))
    } else {
      editing.enter(edit @story.text, type_into("text", typed))
    }
  }

  <LetterKeys items={order.taught_by(lesson)} on.type={type_text(value)}/>
  <div class="writing-paper">
    <Highlighter class="story-title" text={@story.title.text()} order={order} lesson={lesson}>
      <textarea
        id="title"
        aria-label="Title"
        placeholder="Title"
        rows="1"
        spellcheck="false"
        value={edit @story.title}
        on.focus={@is_in_title = true}
        on.keydown.enter.prevent={Window.focus("text")}
      ></textarea>
    </Highlighter>
    <Highlighter class="story-text" text={@story.text.text()} order={order} lesson={lesson}>
      <textarea
        id="text"
        aria-label="Story"
        placeholder="Write here. Leave a blank line to start a new page."
        spellcheck="false"
        value={edit @story.text}
        on.focus={@is_in_title = false}
      ></textarea>
    </Highlighter>
  </div>
}

// These aren't checked against the lessons.
pub view ExtraFields(edit story: Draft<Story>) {
  <div>
    <label>
      "Translation for teachers"
      <textarea
        rows="2"
        placeholder="This is optional, and isn't checked."
        value={edit @story.translation}
      ></textarea>
    </label>
  </div>
  <PictureField picture={edit @story.picture}/>
}
