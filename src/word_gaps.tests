// Wherever the check parts two words, children see them apart. `texts` gives every kind of gap as a
// space, so these tests measure what a browser draws.
import test_tabs { BrowserTab, css }
import server/scenarios
import ./main { play }
import ./sample { project }
import ./library

with scenarios, test_tabs

const odd_breaks: List<Text> = ["\u{2028}", "\u{2029}", "\u{c}", "\r", "\u{b}", "\u{85}"]

fn sizes(tab: BrowserTab, selector: Str) -> List<(F64, F64)> {
  tab.bounding_boxes(css(selector)).map(box => (box.width, box.height))
}

// The size of a book's first page on the screen and in Read together, and of each page in print.
fn drawn_sizes(tab: BrowserTab, id: Str) -> List<(F64, F64)> {
  tab.visit("/books/{id}")
  on_screen = sizes(tab, ".pages li")
  tab.set_printing(true)
  printed = sizes(tab, ".printed-book p")
  tab.set_printing(false)
  tab.click("Read together")
  tab.click("Next page")
  on_screen + sizes(tab, ".big-page p") + printed
}

fn mun(gap: Str) -> Text { "Mi go long mun{gap}go long kanu." }

test "a pasted break is drawn as a line break, and a hair space as an ordinary one" {
  set_time_limit(3m)
  play(() => {
    team = project()
    tab = team.ruth.open_tab("/")
    two_lines = drawn_sizes(tab, team.published("Mun", mun("\n")))
    one_line = drawn_sizes(tab, team.published("Mun", mun(" ")))
    expect one_line[0].1 < two_lines[0].1
    for gap in odd_breaks + ["\u{200a}"] {
      id = team.published("Mun", mun(gap))
      expected = if odd_breaks.has(gap) { two_lines } else { one_line }
      expect (gap, drawn_sizes(tab, id)) == (gap, expected)
      book = team.ruth.send(Server.library.open(id, none))
      expect book.story.text == mun(gap) and book.lesson == 6
    }
  })
}

test "two breaks in a row start a new page, but a carriage return with a line feed is one" {
  play(() => {
    team = project()
    id = team.published("Mama", "Mama.\u{2029}\u{2029}Mama, mama!")
    _ = team.published("Mama", "Mama.\r\nMama, mama!")
    expect team.ruth.send(Server.library.books()).map(book => (book.page_count, book.lesson))
      == [(2, 1), (1, 1)]
    expect team.ruth.open_tab("/books/{id}").texts(css(".pages li")) == ["Mama.", "Mama, mama!"]
  })
}
