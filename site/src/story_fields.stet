// The fields that a story is typed into.
import editing { Draft }
import ../../share/order { Lesson, Order }
import ../../share/story { Story }
import ./marked_text { Highlighter }

pub view StoryFields(edit story: Draft<Story>, order: Order, lesson: Lesson) {
  <div class="writing-paper">
    <Highlighter class="story-title" text={@story.title.text()} order={order} lesson={lesson}>
      <textarea
        id="title"
        aria-label="Title"
        placeholder="Title"
        rows="1"
        spellcheck="false"
        value={edit @story.title}
        on.keydown.enter.prevent={Window.focus("text")}
      ></textarea>
    </Highlighter>
    <Highlighter class="story-text" text={@story.text.text()} order={order} lesson={lesson}>
      <textarea
        id="text"
        aria-label="Story"
        placeholder="Write here. Leave a blank line to start a new page."
        spellcheck="false"
        value={edit @story.text}
      ></textarea>
    </Highlighter>
  </div>
  <div>
    <label>
      "Translation for teachers"
      <textarea
        rows="2"
        placeholder="This is optional, and isn't checked."
        value={edit @story.translation}
      ></textarea>
    </label>
  </div>
}
