// The committee's dialogs for adding letters and whole words, and for changing one.
import calls
import widgets/dialog
import ../../share/order { Item, Kind, Lesson, needs_confirming }
import ../../src/lessons

// This has to cover every call below, so that the plan's effects are hidden meanwhile.
pub live is_saving = not Server.lessons.add.pending.is_empty()
  or not Server.lessons.set_lesson.pending.is_empty()
  or not Server.lessons.remove.pending.is_empty()

pub view AddDialog(kind: Kind, lesson: Lesson?, on.close) {
  <dialog.Dialog aria-label="New {kind.noun}s" on.close={on.close()}>
    <form
      on.submit={
        // allow(unchecked-edit): this only adds, and the lesson is a suggestion.
        if await add_list(kind, form) { on.close() }
      }
    >
      <h2>"Add {kind.noun}s"</h2>
      <p class="muted">
        match kind {
          :letter => "Put a space after each letter. One may have several characters, as in: a aa b mb n ng"
          :word => "Children learn these by sight, before they know all the letters. Put a space after each."
        }
      </p>
      <div>
        <label>
          if kind is :letter { "Letters" } else { "Whole words" }
          <input
            name="text"
            class="local"
            required
            autofocus
            autocomplete="off"
            autocapitalize="none"
            spellcheck="false"
          />
        </label>
      </div>
      <LessonField lesson={lesson}/>
      <footer>
        <button type="button" on.click={on.close()}>"Cancel"</button>
        <button class="primary">"Add"</button>
      </footer>
    </form>
  </dialog.Dialog>
}

// Returns false if the member was asked about the list, and declined.
fn add_list(kind: Kind, text: Text, lesson: Lesson?) -> Bool {
  await Server.lessons.add(kind, text, lesson) catch refusal {
    if refusal.code != needs_confirming { fail refusal }
    question = "Are these letters spelled right?"
    if not await dialog.confirm(
      question,
      refusal.message,
      accept: "Add them all",
      decline: "Go back",
    ) {
      return false
    }

    await Server.lessons.add(kind, text, lesson, is_confirmed: true)
  }

  true
}

pub view ItemDialog(item: Item, on.close) {
  live decision = calls.deciding_on(item)
  live name: Text = "{item.kind.noun} “{item.text()}”"

  action remove() {
    skip if running

    detail = "Once the plan is adopted, drafts will be checked without it. Published books won't change, but may be shelved elsewhere."
    if await dialog.confirm(
      "Remove the {@name}?",
      detail,
      accept: "Remove it",
      is_destructive: true,
    ) {
      await Server.lessons.remove(@decision.seen)
      await on.close()
    }
  }

  <dialog.Dialog aria-label="The {@name}" on.close={on.close()}>
    <form
      on.submit={
        await Server.lessons.set_lesson(@decision.seen, form)
        on.close()
      }
    >
      <h2>"The {@name}"</h2>
      <p class="muted">
        if item.lesson is some(lesson) {
          "It's taught in lesson {lesson}."
        } else {
          "No lesson teaches it yet."
        }
      </p>
      <LessonField lesson={item.lesson}/>
      <footer>
        <button type="button" class="ghost danger" on.click={remove()}>"Remove"</button>
        <button type="button" class="end" on.click={on.close()}>"Cancel"</button>
        <button class="primary">"Save"</button>
      </footer>
    </form>
  </dialog.Dialog>
}

view LessonField(lesson: Lesson?) {
  <div>
    <label>
      "Lesson"
      <input
        name="lesson"
        inputmode="numeric"
        autocomplete="off"
        placeholder="Decide later"
        value={lesson}
      />
    </label>
  </div>
}
