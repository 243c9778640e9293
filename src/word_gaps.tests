// Wherever the check parts two words, children see them apart. `texts` gives every kind of gap as a
// space, so these tests measure what a browser draws.
import test_tabs { BrowserTab, css }
import server/scenarios
import ../share/order { sketch }
import ../share/story { Title }
import ../share/words
import ./lessons { plan_lesson }
import ./drafts { submit, write }
import ./main { play }
import ./sample { project }
import ./library

with scenarios, test_tabs

const odd_breaks: List<Text> = ["\u{2028}", "\u{2029}", "\u{c}", "\r", "\u{b}", "\u{85}"]

fn sizes(tab: BrowserTab, selector: Str) -> List<(F64, F64)> {
  tab.bounding_boxes(css(selector)).map(box => (box.width, box.height))
}

// The size of a book's first page on the screen and in Read together, and of each page in print.
fn drawn_sizes(tab: BrowserTab, id: Str) -> List<(F64, F64)> {
  tab.visit("/books/{id}")
  on_screen = sizes(tab, ".pages li")
  tab.set_printing(true)
  printed = sizes(tab, ".printed-book p")
  tab.set_printing(false)
  tab.click("Read together")
  tab.click("Next page")
  on_screen + sizes(tab, ".big-page p") + printed
}

fn mun(gap: Str) -> Text { "Mi go long mun{gap}go long kanu." }

test "a pasted break is drawn as a line break, and a hair space as an ordinary one" {
  set_time_limit(3m)
  play(() => {
    team = project()
    tab = team.ruth.open_tab("/")
    two_lines = drawn_sizes(tab, team.published("Mun", mun("\n")))
    one_line = drawn_sizes(tab, team.published("Mun", mun(" ")))
    expect one_line[0].1 < two_lines[0].1
    for gap in odd_breaks + ["\u{200a}"] {
      id = team.published("Mun", mun(gap))
      expected = if odd_breaks.has(gap) { two_lines } else { one_line }
      expect (gap, drawn_sizes(tab, id)) == (gap, expected)
      book = team.ruth.send(Server.library.open(id, none))
      expect book.story.text == mun(gap) and book.lesson == 6
    }
  })
}

test "two breaks in a row start a new page, but a carriage return with a line feed is one" {
  play(() => {
    team = project()
    id = team.published("Mama", "Mama.\u{2029}\u{2029}Mama, mama!")
    _ = team.published("Mama", "Mama.\r\nMama, mama!")
    expect team.ruth.send(Server.library.books()).map(book => (book.page_count, book.lesson))
      == [(2, 1), (1, 1)]
    expect team.ruth.open_tab("/books/{id}").texts(css(".pages li")) == ["Mama.", "Mama, mama!"]
  })
}

// ## Every kind of gap, on every screen

fn all_that_part_words() -> List<Char> {
  order = sketch("a:1")
  characters = List.filled_by(0x20000, code => Char.of(code)).filter_map(c => c)
  characters.filter(c => words.find(order, "a{c}a").words.size == 2)
}

// A dash only has to show. Anything else has to break the line, or be as wide as an ordinary space.
// `drawn` has the size of two words with an ordinary space, then with each gap, and then with none.
fn too_narrow(gaps: [Char], drawn: [(F64, F64)]) -> List<Text> {
  expect drawn.size == gaps.size + 2
  (spaced, joined) = (drawn[0], drawn[gaps.size + 1])
  var found = List<Text>()
  for i, gap in gaps {
    (width, height) = drawn[i + 1]
    is_wide = if gap.is_space() { width >= spaced.0 } else { width > joined.0 }
    if not is_wide and height < 1.5 * spaced.1 { found.push("U+{Int(gap).hex(4)}") }
  }

  found
}

test "whatever parts two words for the check is drawn between them" {
  set_time_limit(3m)
  gaps = all_that_part_words()
  expect gaps.size > 40
  play(() => {
    team = project()
    tab = team.ruth.open_tab("/")
    tab.set_printing(true)

    // A tab's width depends on what comes before it.
    for word in ["kumun", "mun", "mun\u{200b}", "kanu", "kisim", "mamin", "papin"] {
      pages: List<Text> = ["{word} go"] + gaps.map(gap => "{word}{gap}go") + ["{word}go"]
      tab.visit("/books/{team.published("Mun", pages.join("\n\n"))}")
      expect too_narrow(gaps, sizes(tab, ".printed-book .frame + p")) == []
    }
  })
}

// A browser drops even an ordinary line break from a title, if a zero-width space is next to it.
test "whatever parts two words of a title is drawn between them" {
  set_time_limit(3m)
  gaps = all_that_part_words()
  play(() => {
    team = project()

    // "Mungo" is for a later lesson than the rest, so it's listed last too.
    titles: List<Text> = ["Mun go"] + gaps.map(gap => "Mun\u{200b}{gap}go") + ["Mungo"]
    for title in titles { _ = team.published(Title(title), "Mama.") }
    expect too_narrow(gaps, sizes(team.ruth.open_tab("/?search=maria"), ".shelf b")) == []
  })
}

// U+0085 stands for them all here, as it's the one odd gap that a test's tab gives back as it is.
fn expect_ordinary_gaps(tab: BrowserTab) {
  expect tab.screen().contains("Mun go")
  expect not tab.screen().contains("\u{85}") and not tab.title().contains("\u{85}")
}

test "no screen draws a story's gaps just as they were typed" {
  set_time_limit(3m)
  play(() => {
    team = project()
    id = team.published("Mun\u{85}go", "Mun\u{85}go.", :moon, "Moon\u{85}goes.")
    submit(team.maria, id, "Mun\u{85}go\u{85}go.")
    _ = team.sent("Mun\u{85}go", "Mun.")
    plan_lesson(team.kila, "g", none)

    tab = team.kila.open_tab("/")
    for address in ["/?search=mun+go", "/review", "/review/{id}", "/lessons", "/books/{id}"] {
      tab.visit(address)
      expect_ordinary_gaps(tab)
    }

    tab.set_printing(true)
    expect_ordinary_gaps(tab)
    tab.set_printing(false)
    for button in ["Read together", "Next page"] {
      tab.click(button)
      expect_ordinary_gaps(tab)
    }

    author = team.maria.open_tab("/lessons")
    author.click("2 stories for lesson 6")
    expect_ordinary_gaps(author)
    for address in ["/stories", "/stories/{id}"] {
      author.visit(address)
      expect_ordinary_gaps(author)
    }

    expect not author.texts(css(".highlighter > div")).any(text => text.contains("\u{85}"))
    author.click("Delete this story")
    expect_ordinary_gaps(author)
  })
}

test "the editor has an ordinary gap for each odd one, whether it was saved or is pasted" {
  set_time_limit(3m)
  play(() => {
    maria = project().maria
    tab = maria.open_tab("/")
    for gap in odd_breaks + ["\r\n", "\u{200a}"] {
      ordinary = if gap == "\u{200a}" { " " } else { "\n" }
      tab.visit("/stories/{write(maria, Title("Mun{gap}go"), mun(gap), target: 6)}")
      expect tab.value("Title") == "Mun go" and tab.value("Story") == mun(ordinary)
      expect tab.is_visible("Saved")

      for (field, shown) in [("Title", " "), ("Story", ordinary)] {
        tab.type(field, "Mi .")
        tab.press("left")
        tab.paste(field, "mun{gap}go")
        tab.press("a")
        expect tab.value(field) == "Mi mun{shown}goa."
      }

      expect tab.is_visible("Earliest lesson: 6")
      tab.click("Save")
    }
  })
}

test "a paste of as many lines as a story can have is swapped too" {
  set_time_limit(3m)
  play(() => {
    maria = project().maria
    tab = maria.open_tab("/stories/{write(maria, "Mama", "")}")
    tab.paste("Story", "a\u{2028}".repeat(2_500))
    expect tab.value("Story") == "a\n".repeat(2_500)
  })
}
