// A story, as it's drafted, sent and published.
import ./order { Lesson, Order }
import ./reading
import ./words { Word }

pub type Title = Text
  where not it.is_blank() and it.char_count() <= 80, "Enter a title of up to 80 characters."

pub type Prose = Text where it.char_count() <= 5_000, "Keep this to 5,000 characters."

pub type Picture =
  | book
  | house
  | family
  | sun
  | moon
  | rain
  | mountain
  | shell
  | canoe
  | fish
  | turtle
  | bird
  | dog
  | insect
  | palm
  | garden
  | banana
  | fire
  | pot
  | drum

// Children read the title and the text. The translation is for teachers, so it isn't checked.
pub data Story { title: Title, text: Prose = "", translation: Prose = "", picture: Picture = :book }

pub fn Story.words(self, order: Order) -> List<Word> { words.of_story(order, @title, @text) }

pub fn Story.earliest_lesson(self, order: Order) -> Lesson? {
  reading.earliest_lesson(@words(order))
}

// A blank line starts a new page.
pub fn Story.pages(self) -> List<Text> {
  var pages = List<Text>(), is_new_page = true
  for line in @text.lines() {
    if line.is_blank() {
      is_new_page = true
    } else if is_new_page {
      pages.push(line)
      is_new_page = false
    } else {
      pages[pages.size - 1].add("\n{line}")
    }
  }

  pages
}
