// A field for part of a story, in which every gap between words can be seen.
import browser
import ../../share/spacing

// Chromium types a line at a time, and would freeze for most of a minute over a few thousand.
const most_lines_typed = 500

// What the field shows for this text.
pub fn shown(typed: Str, is_one_line: Bool) -> Text {
  if is_one_line { spacing.on_one_line(typed) } else { spacing.in_lines(typed) }
}

// A draft that was saved with odd gaps keeps them until it's typed in, so opening one isn't an
// edit.
pub view ProseField(text: Str, is_one_line: Bool = false, on.enter: Text, ...textarea) {
  // Odd gaps that get past this are swapped once they're in, which leaves nothing to undo.
  fn swap_gaps(entry: browser.Event, entered: Str) {
    field = entry.target?.as<HTMLTextAreaElement>() else panic("a textarea has no children")
    swapped = shown(entered, is_one_line)
    is_ordinary = swapped == entered.replace("\r\n", "\n")
    if entry.cancelable and not is_ordinary and swapped.lines().size <= most_lines_typed {
      entry.prevent_default()
      type_into(field, swapped)
    }
  }

  <textarea
    value={shown(text, is_one_line)}
    on.paste={
      paste = browser.event_of(event.handle)?.as<ClipboardEvent>() else return
      swap_gaps(paste, paste.clipboard_data?.get_data("text/plain") else return)
    }
    on.beforeinput={
      input = browser.event_of(event.handle)?.as<InputEvent>() else return
      swap_gaps(input, input.data else return)
    }
    on.input={on.enter(value)}
    ...
  ></textarea>
}

// The browser does the typing, since it can't undo past a value that code has set.
pub fn type_into(field: HTMLTextAreaElement, typed: Str) {
  field.focus()
  end_undo_step(field)
  _ = document.exec_command(:insert_text, typed)
  end_undo_step(field)
}

fn end_undo_step(field: HTMLTextAreaElement) {
  field.set_selection_range(field.selection_start, field.selection_end)
}
