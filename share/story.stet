// A story, as it's drafted, sent and published.
import ./characters { looks_blank }
import ./order { Lesson, Order }
import ./reading { can_read_text, has_come, has_no_untaught_letter }
import ./spacing
import ./words { Word }

pub type Title = Text
  where not it.is_blank() and it.char_count() <= 80, "Enter a title of up to 80 characters."

pub type Prose = Text where it.char_count() <= 5_000, "Keep this to 5,000 characters."

pub type Picture =
  | book
  | house
  | family
  | sun
  | moon
  | rain
  | mountain
  | shell
  | canoe
  | fish
  | turtle
  | bird
  | dog
  | insect
  | palm
  | garden
  | banana
  | fire
  | pot
  | drum

// Children read the title and the text. The translation is for teachers, so it isn't checked.
pub data Story { title: Title, text: Prose = "", translation: Prose = "", picture: Picture = :book }

pub fn Story.words(self, order: Order) -> List<Word> { words.of_story(order, @title, @text) }

pub fn Story.earliest_lesson(self, order: Order) -> Lesson? {
  // It's the first by which children can read every word of the title and the text.
  claim every lesson: Lesson {
    has_come(result, lesson)
      == (can_read_text(order, @title, lesson) and can_read_text(order, @text, lesson))
  }

  // Wherever the words begin and end, no child has to sound out a letter before it's taught.
  claim if result is some(lesson) {
    has_no_untaught_letter(order, @title, lesson) and has_no_untaught_letter(order, @text, lesson)
  }

  proof reading.found_words_decide(order, @title)
  proof reading.found_words_decide(order, @text)
  reading.earliest_lesson(@words(order))
}

// A blank line starts a new page.
pub fn Story.pages(self) -> List<Text> {
  spec all = spacing.in_lines(@text).lines()

  // The pages have each line that isn't blank, whole and in order, and nothing else.
  claim with_line_ends(result) == with_line_ends(all.filter(line => not looks_blank(line)))
  claim result.size == range_list(0, all.size).count(i => starts_a_page(all, i))

  var pages = List<Text>(), is_new_page = true
  shown = spacing.in_lines(@text)
  lines = shown.lines()
  for i, line in lines {
    invariant with_line_ends(pages) == with_line_ends(lines[..i].filter(it => not looks_blank(it)))
    invariant is_new_page == (i == 0 or looks_blank(lines[i - 1]))
    invariant pages.size == range_list(0, i).count(k => starts_a_page(lines, k))

    if looks_blank(line) {
      is_new_page = true
    } else if is_new_page {
      spec earlier = pages
      pages.push(line)
      prove with_line_ends(pages) == with_line_ends(earlier) + line + "\n"
      is_new_page = false
    } else {
      spec earlier = pages
      pages[pages.size - 1].add("\n{line}")
      prove with_line_ends(earlier)
        == with_line_ends(earlier[..pages.size - 1]) + earlier[pages.size - 1] + "\n"
      prove with_line_ends(pages) == with_line_ends(earlier) + line + "\n"
    }
  }

  pages
}

// ## What's proved

spec fn with_line_ends(lines: [[u8]]) -> [u8] { lines.flat_map(line => line + "\n") }

spec fn starts_a_page(lines: [Str], i: Int) -> Bool {
  0 <= i < lines.size and not looks_blank(lines[i]) and (i == 0 or looks_blank(lines[i - 1]))
}
