// Reads back the lists that a page labels.
import test_tabs { BrowserTab, css }

// The text of each item in the list with this label, or of just the part that a selector names.
pub fn listed(tab: BrowserTab, label: Str, part: Str = "li") -> List<Text> {
  tab.texts(css("[aria-label='{label}'] {part}"))
}

// These are the same in an adopted order and on the plan's board, whose items have handles too.
pub fn cards_in(tab: BrowserTab, lesson: Int) -> List<Text> {
  listed(tab, "Taught in lesson {lesson}", part: ".tile")
}

pub fn titles(tab: BrowserTab, shelf: Str) -> List<Text> { listed(tab, shelf, part: "b") }

pub fn badges(tab: BrowserTab, shelf: Str) -> List<Text> { listed(tab, shelf, part: ".badge") }
