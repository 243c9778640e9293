// Which of the library's books a class is offered, and in what order.
import ../../share/order { Lesson, max_lesson }
import ../../share/reading { has_come }
import ../../src/library { ListedBook }

// The ones that the class has only just become able to read come first.
pub fn ready(books: [ListedBook], reached: Lesson) -> List<ListedBook> {
  // They're just those that the class can read in the order that the list is for.
  claim is_permutation(result, books.filter(book => has_come(book.earliest, reached)))
  claim every i in 1..result.size { is_no_later(result[i], result[i - 1]) }

  books.filter(book => place(book) <= reached).sorted_by(book => -place(book))
}

pub fn later(books: [ListedBook], reached: Lesson) -> List<ListedBook> {
  claim is_permutation(result, books.filter(book => not has_come(book.earliest, reached)))
  claim every i in 1..result.size { is_no_later(result[i - 1], result[i]) }

  earliest_first(books.filter(book => place(book) > reached))
}

pub fn earliest_first(books: [ListedBook]) -> List<ListedBook> {
  claim is_permutation(result, books)
  claim every i in 1..result.size { is_no_later(result[i - 1], result[i]) }

  books.sorted_by(book => place(book))
}

// No class ever reaches a book that fits no lesson.
fn place(book: ListedBook) -> Int { book.earliest else (max_lesson + 1) }

// ## What's proved

// A book that fits no lesson is later than any that does.
spec fn is_no_later(a: ListedBook, b: ListedBook) -> Bool {
  if b.earliest is some(lesson) { has_come(a.earliest, lesson) } else { true }
}
