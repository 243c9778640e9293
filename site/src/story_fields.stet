// The fields that a story is typed into.
import browser
import editing { Draft }
import ../../share/order { Lesson, Order }
import ../../share/spacing { in_lines, on_one_line }
import ../../share/story { Story }
import ./covers { PictureField }
import ./letter_keys { LetterKeys }
import ./marked_text { Highlighter }
import ./prose_field { ProseField, type_into }

pub view StoryFields(edit story: Draft<Story>, order: Order, lesson: Lesson) {
  var field_id = "text"  // Where the keys type.

  fn type_text(typed: Str) {
    field = document.get_element_by_id(@field_id)?.as<HTMLTextAreaElement>()
      else panic("the editor draws this field")
    type_into(field, typed)
  }

  <LetterKeys items={order.taught_by(lesson)} on.type={type_text(value)}/>
  <div class="writing-paper">
    <Highlighter
      class="story-title"
      text={on_one_line(@story.title.text())}
      order={order}
      lesson={lesson}
    >
      <ProseField
        id="title"
        aria-label="Title"
        placeholder="Title"
        rows="1"
        spellcheck="false"
        form-part={edit @story.title}
        text={@story.title.text()}
        on.enter={editing.enter(edit @story.title, value)}
        is_one_line={true}
        on.focus={@field_id = "title"}
        on.keydown.enter.prevent={Window.focus("text")}
      />
    </Highlighter>
    <Highlighter
      class="story-text"
      text={in_lines(@story.text.text())}
      order={order}
      lesson={lesson}
    >
      <ProseField
        id="text"
        aria-label="Story"
        placeholder="Write here. Leave a blank line to start a new page."
        spellcheck="false"
        form-part={edit @story.text}
        text={@story.text.text()}
        on.enter={editing.enter(edit @story.text, value)}
        on.focus={@field_id = "text"}
      />
    </Highlighter>
  </div>
}

// These aren't checked against the lessons.
pub view ExtraFields(edit story: Draft<Story>) {
  <div>
    <label>
      "Translation for teachers"
      <ProseField
        rows="2"
        placeholder="This is optional, and isn't checked."
        form-part={edit @story.translation}
        text={@story.translation.text()}
        on.enter={editing.enter(edit @story.translation, value)}
      />
    </label>
  </div>
  <PictureField picture={edit @story.picture}/>
}
