// The fields that a story is typed into.
import browser
import editing { Draft }
import ../../share/order { Lesson, Order }
import ../../share/story { Story }
import ./covers { PictureField }
import ./letter_keys { LetterKeys }
import ./marked_text { Highlighter }
import ./prose_field { ProseField, type_into }

pub view StoryFields(edit story: Draft<Story>, order: Order, lesson: Lesson) {
  var field_id = "text"  // Where the keys type.

  fn type_text(typed: Str) {
    field = document.get_element_by_id(@field_id)?.as<HTMLTextAreaElement>()
      else panic("the editor draws this field")
    type_into(field, typed)
  }

  <LetterKeys items={order.taught_by(lesson)} on.type={type_text(value)}/>
  <div class="writing-paper">
    <CheckedField
      id="title"
      aria-label="Title"
      placeholder="Title"
      rows="1"
      form-part={edit @story.title}
      text={@story.title.text()}
      is_title={true}
      order={order}
      lesson={lesson}
      on.enter={editing.enter(edit @story.title, value)}
      on.focus={@field_id = "title"}
      on.keydown.enter.prevent={Window.focus("text")}
    />
    <CheckedField
      id="text"
      aria-label="Story"
      placeholder="Write here. Leave a blank line to start a new page."
      form-part={edit @story.text}
      text={@story.text.text()}
      order={order}
      lesson={lesson}
      on.enter={editing.enter(edit @story.text, value)}
      on.focus={@field_id = "text"}
    />
  </div>
}

// A field over its highlights, which are of the very text that it shows.
view CheckedField(
  text: Str,
  is_title: Bool = false,
  order: Order,
  lesson: Lesson,
  on.enter: Text,
  ...textarea,
) {
  <Highlighter
    class={if is_title { "story-title" } else { "story-text" }}
    text={prose_field.shown(text, is_title)}
    order={order}
    lesson={lesson}
  >
    <ProseField
      spellcheck="false"
      text={text}
      is_one_line={is_title}
      on.enter={on.enter(value)}
      ...
    />
  </Highlighter>
}

// These aren't checked against the lessons.
pub view ExtraFields(edit story: Draft<Story>) {
  <div>
    <label>
      "Translation for teachers"
      <ProseField
        rows="2"
        placeholder="This is optional, and isn't checked."
        form-part={edit @story.translation}
        text={@story.translation.text()}
        on.enter={editing.enter(edit @story.translation, value)}
      />
    </label>
  </div>
  <PictureField picture={edit @story.picture}/>
}
