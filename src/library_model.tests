// Compares the library with a plain model, after each step of a generated history. The proofs say
// what a call does if it succeeds, so this also checks that each fair call does.
import server/scenarios { TestClient, kill, start }
import ../share/order { Lesson, sketch }
import ./account { joined, signed_in }
import ./drafts { rewrite, submit, write }
import ./lesson_stories { Placement, Stage }
import ./lessons { reschedule, teach }
import ./library
import ./main { play }
import ./review { approve }
import ./shelf { seen_version, withdraw_book }

// Each story is one of these words, under the title "A". Only the lesson of ng ever changes.
type Wording = na | ga | nga
type EarlyLesson = Int where 1 <= it <= 4

fn lesson_of(wording: Wording, ng_in: Int) -> Int {
  match wording {
    :na => 2
    :ga => 3
    :nga => ng_in
  }
}

type Step =
  | save(Wording)
  | send(Wording)
  | publish(Wording)
  | withdraw
  | put_back
  | approve_again
  | move_ng(EarlyLesson)
  | crash

type Which = Int where 0 <= it <= 1
type Steps = List<(Which, Step)> where it.size <= 16

data ModelEdition { wording: Wording, ng_in: Int, is_hidden: Bool = false }
data ModelBook { id: Text, editions: List<ModelEdition>, draft: Wording, sent: Wording? = none }

fn ModelEdition.lesson(self) -> Int { lesson_of(@wording, @ng_in) }

fn ModelBook.latest(self) -> ModelEdition { @editions[@editions.size - 1] }

test "a teacher is shown what a plain model of the library has" (steps: Steps) with scenarios {
  set_time_limit(5m)
  play(() => {
    (admin, ruth) = (signed_in("admin"), joined("ruth"))
    teach(admin, "a:1 n:2 g:3 ng:4")
    var ng_in = 4, books = List<ModelBook>()
    for wording in [Wording.nga, :na] {
      var book = ModelBook { id: write(admin, "A", ""), editions: [], draft: wording }
      take_step(admin, edit book, edit ng_in, :publish(wording))
      books.push(book)
    }

    for (which, step) in steps {
      take_step(admin, edit books[which], edit ng_in, step)
      check_lists(ruth, books, ng_in)
      check_placement(ruth.send(Server.lesson_stories.in_order(1)), books, [:in_library], 4)
      planned = admin.send(Server.lesson_stories.in_plan())
      check_placement(planned, books, [:in_library, :waiting, :draft], ng_in)
      for book in books { check_editions(ruth, book) }
    }
  })
}

fn take_step(admin: TestClient, edit book: ModelBook, edit ng_in: Int, step: Step) {
  id = copy book.id
  match step {
    :save(wording) => {
      rewrite(admin, id, wording.name)
      book.draft = wording
    }
    :send(wording) => {
      submit(admin, id, wording.name)
      (book.draft, book.sent) = (wording, some(wording))
    }
    :publish(wording) => {
      submit(admin, id, wording.name)
      approve(admin, id)
      book.editions.push(ModelEdition { wording, ng_in })
      (book.draft, book.sent) = (wording, none)
    }
    :withdraw => {
      withdraw_book(admin, id)
      for edit edition in book.editions { edition.is_hidden = true }
    }
    :put_back => {
      reply = admin.post_call(Server.shelf.put_back(seen_version(admin, id)))
      expect reply.status() == (if book.latest().is_hidden { 200 } else { 400 })
      book.editions[book.editions.size - 1].is_hidden = false
    }
    :approve_again => {
      last = book.latest()
      is_fair = last.lesson() != lesson_of(last.wording, ng_in) and not last.is_hidden
      reply = admin.post_call(Server.shelf.approve_again(seen_version(admin, id)))
      expect reply.status() == (if is_fair { 200 } else { 400 })
      if is_fair {
        book.editions.push(ModelEdition { wording: last.wording, ng_in })
      }
    }
    :move_ng(lesson) => {
      reschedule(admin, "ng", Lesson(lesson))
      ng_in = lesson
    }
    :crash => {
      kill()
      start([])
    }
  }
}

fn check_lists(teacher: TestClient, books: [ModelBook], ng_in: Int) {
  shown = books.filter(book => not book.latest().is_hidden)
  listed = teacher.send(Server.library.books())
  expect listed.map(it => it.id) == shown.map(it => it.id)

  var expected = Map<Text, Int>()
  for i, book in shown {
    today = lesson_of(book.latest().wording, ng_in)
    expect listed[i].edition == book.editions.size
    expect listed[i].lesson == book.latest().lesson() and listed[i].earliest == today
    expected["a"] = 1
    expected[book.latest().wording.name] = today
  }

  known = teacher.send(Server.library.vocabulary())
  expect known.size == expected.size and known.all(word => expected.get(word.text) == word.lesson)
}

fn first_stage(book: ModelBook) -> (Stage, Wording) {
  if not book.latest().is_hidden { return (:in_library, book.latest().wording) }
  if book.sent is some(wording) { (:waiting, wording) } else { (:draft, book.draft) }
}

// `stages` are those that the viewer may see, and `ng_in` is for the order that was asked for.
fn check_placement(placement: Placement, books: [ModelBook], stages: [Stage], ng_in: Int) {
  var expected = List<(Text, Stage, Int)>()
  for stage in stages {
    for book in books {
      (first, wording) = first_stage(book)
      if first == stage { expected.push((book.id, stage, lesson_of(wording, ng_in))) }
    }
  }

  expect placement.stories.map(it => (it.id, it.stage, it.earliest else 0)) == expected
}

fn check_editions(teacher: TestClient, book: ModelBook) {
  for i, edition in book.editions {
    opening = Server.library.open(book.id, i + 1)
    if edition.is_hidden {
      expect teacher.send(opening) fails e and e.kind is :not_found
      continue
    }

    opened = teacher.send(opening)
    expect opened.story.text == edition.wording.name and opened.lesson == edition.lesson()
    expect opened.order == sketch("a:1 n:2 g:3 ng:{edition.ng_in}")
    numbers = List.filled_by(book.editions.size, k => k + 1)
    expect opened.editions == numbers.filter(number => not book.editions[number - 1].is_hidden)
  }
}
