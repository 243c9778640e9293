// A field for part of a story, in which every gap between words can be seen.
import browser
import ../../share/spacing

// A draft that was saved with odd gaps keeps them until it's typed in, so opening one isn't an
// edit.
pub view ProseField(text: Str, is_one_line: Bool = false, on.enter: Text, ...textarea) {
  fn shown(typed: Str) -> Text {
    if is_one_line { spacing.on_one_line(typed) } else { spacing.in_lines(typed) }
  }

  // Swapping them once they're in would move the caret, and leave nothing to undo.
  fn swap_gaps(input: InputEvent) {
    typed = input.data else return
    if input.cancelable and shown(typed) != typed {
      input.prevent_default()
      _ = document.exec_command(:insert_text, shown(typed))
    }
  }

  <textarea
    value={shown(text)}
    on.beforeinput={swap_gaps(browser.event_of(event.handle)?.as<InputEvent>() else return)}
    on.input={on.enter(value)}
    ...
  ></textarea>
}
