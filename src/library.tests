import test_tabs { BrowserTab, css }
import server/scenarios { kill, start, wait }
import ../share/order { sketch }
import ./classes { reach_lesson, teacher_at }
import ./drafts { rewrite, seen_story, submit }
import ./lessons { reschedule, seen_letter, seen_order }
import ./lists { badges, listed, titles }
import ./main { play }
import ./plan { adopt_plan }
import ./review { approve }
import ./sample { Project, project, project_with_books }

with scenarios

test "a published story keeps its text and order through every later change, and a restart" {
  play(() => {
    team = project()
    Project { kila, maria, ruth } = team
    id = team.published("Singsing", "Mi singsing.")
    approved_order = ruth.send(Server.lessons.order())

    rewrite(maria, id, "Mi go.")
    submit(maria, id, "Mi kam.")
    maria.send(Server.drafts.delete(id, seen_story(maria, id)))
    reschedule(kila, "s", 7)
    kila.send(Server.lessons.remove(seen_letter(kila, "ng")))
    adopt_plan(kila)
    kill()
    start([])

    book = ruth.send(Server.library.open(id, none))
    expect book.story.text == "Mi singsing." and book.order == approved_order
    expect book.lesson == 10 and book.lesson_today == 7
  })
}

test "a correction is a new edition, and the first can still be read" {
  play(() => {
    team = project()
    id = team.published("Mama", "Mama i kam.")
    submit(team.maria, id, "Mama i go.")
    approve(team.kila, id)
    expect team.ruth.send(Server.library.books()).map(book => (book.edition, book.lesson))
      == [(2, 6)]
    first = team.ruth.send(Server.library.open(id, 1))
    expect first.story.text == "Mama i kam." and first.lesson == 4 and first.editions == [1, 2]
    expect team.ruth.send(Server.library.open(id, each(0, 3))) fails e and e.kind is :not_found
  })
}

// Such a book can't be published any more, so this writes the rows that an earlier release did.
test "a book that was approved with punctuation inside a word is listed, but fits no lesson" {
  (order, story) = (sketch("a:1 m:1 n:1 a\u{a789}:8"), Story { title: "Mama", text: "na:n" })
  var db = State {}
  db.books.put("1", Book { latest: 1 })
  db.editions.put(("1", 1), Edition {
    story,
    order,
    lesson: 1,
    author_id: "maria",
    approver_id: "kila",
    approved_at: Moment.epoch(),
  })

  listed = listing(db, "1", order) else panic("it's in the library")
  expect listed.lesson == 1 and listed.earliest is none
}

// ## Through the page

test "a teacher browses by their class's lesson, with the newest books first" with test_tabs {
  play(() => {
    team = project()
    tab = team.ruth.open_tab("/")
    expect tab.is_visible("No book fits this lesson or an earlier one.")
    team.fill_library()
    _ = team.sent("Papa", "Papa.")

    tab.type("My class is at lesson", "5")
    expect tab.is_visible("4 books up to lesson 5")
    expect titles(tab, "Ready") == ["Kukim pis", "Pik i kam", "Mi na papa", "Mama"]
    expect badges(tab, "Ready") == ["Lesson 5", "Lesson 4", "Lesson 2", "Lesson 1"]
    expect listed(tab, "Ready", part: "small")[2] == "Maria · 3 pages"
    expect listed(tab, "New in this lesson") == ["s", "u"]
    expect listed(tab, "Already taught") == ["a", "i", "k", "m", "n", "p", "na"]
    tab.click("4 books for later lessons")
    expect titles(tab, "Later") == ["Kanu i go", "Kokomo", "Dok bilong mi", "Singsing"]

    tab.click("Previous lesson")
    expect titles(tab, "Ready") == ["Pik i kam", "Mi na papa", "Mama"]
    tab.type("Search", "dok")
    expect titles(tab, "Found") == ["Dok bilong mi"]
  })
}

test "after a lesson is inserted, a class is offered only what it can read" with test_tabs {
  play(() => {
    team = project_with_books()
    team.kila.send(Server.lessons.insert_lesson(seen_order(team.kila), 3))
    adopt_plan(team.kila)
    tab = team.ruth.open_tab("/")
    tab.type("My class is at lesson", "5")
    expect titles(tab, "Ready") == ["Pik i kam", "Mi na papa", "Mama"]
    expect tab.is_visible("3 books up to lesson 5")
    expect badges(tab, "Ready") == ["Lesson 5", "Approved for 4", "Lesson 2", "Lesson 1"]
    expect tab.texts(css(".shelf .badge.primary")) == ["Lesson 5"]
    tab.click("5 books for later lessons")
    expect titles(tab, "Later") == ["Kukim pis", "Kanu i go", "Kokomo", "Dok bilong mi", "Singsing"]
    expect badges(tab, "Later")[..2] == ["Lesson 6", "Approved for 5"]

    tab.click("Kukim pis")
    expect tab.is_visible("Lesson 6 (approved for 5) · by Maria")
    tab.click("The whole teaching order, as approved")
    expect listed(tab, "Taught in lesson 5") == ["s", "u"]
    tab.set_printing(true)
    expect tab.is_visible("Maria · Lesson 6 (approved for 5) · Edition 1")
  })
}

test "a book comes forward with its letters, and comes last if it fits no lesson" with test_tabs {
  play(() => {
    team = project_with_books()
    for letter in ["s", "u"] { reschedule(team.kila, letter, 4) }
    earlier = teacher_at("peter", 4).open_tab("/")
    expect titles(earlier, "Ready") == ["Pik i kam", "Kukim pis", "Mi na papa", "Mama"]

    reschedule(team.kila, "s", none)
    tab = team.ruth.open_tab("/")
    tab.type("My class is at lesson", "12")
    expect titles(tab, "Ready") == ["Pik i kam", "Mi na papa", "Mama"]
    tab.click("5 books for later lessons")
    expect badges(tab, "Later").count(badge => badge == "Now fits no lesson") == 5

    tab.type("My class is at lesson", "1")
    unfit: List<Text> = ["Singsing", "Kukim pis", "Kanu i go", "Dok bilong mi", "Kokomo"]
    expect titles(tab, "Later") == ["Mi na papa", "Pik i kam"] + unfit
    tab.type("Search", "maria")
    expect titles(tab, "Found") == ["Mama", "Mi na papa", "Pik i kam"] + unfit

    tab.click("Kukim pis")
    expect tab.texts(css(".pages li")) == ["Papa i kisim pis.", "Mama i kukim pis."]
    tab.set_printing(true)
    expect tab.is_visible("Maria · Now fits no lesson (approved for 5) · Edition 1")
  })
}

test "a book follows the order as it changes, and says what it was approved for" with test_tabs {
  play(() => {
    team = project()
    _ = team.published("Pik", "Pik i kam.\n\nPapa!")
    tab = team.ruth.open_tab("/")
    tab.type("Search", "pik")
    for (lesson, badge) in [(1, "Lesson 2"), (0, "Now fits no lesson"), (9, "Lesson 9")] {
      reschedule(team.kila, "k", Lesson.of(lesson))
      wait(15s)
      expect tab.texts(css(".shelf .badge")) == [badge, "Approved for 4"]
    }

    tab.type("My class is at lesson", "4")
    tab.click("Pik")
    expect tab.is_visible("Lesson 9 (approved for 4) · by Maria")
    expect tab.texts(css(".pages li")) == ["Pik i kam.", "Papa!"]
    expect tab.has_text(css(".notice"), "In today's order, its earliest lesson is 9.")
    expect tab.texts(css(".hard-words mark")) == ["k", "k"]
    expect listed(tab, "As approved") == ["a", "i", "k", "m", "n", "p", "na"]
    expect tab.has_text(css("aside"), "Edition 1, approved by Kila")
  })
}

pub fn hard_words(tab: BrowserTab) -> List<Text> {
  tab.texts(css(".hard-words .split-word")).map(letters => letters.replace(" ", ""))
}

test "a book's page lists the words that the viewer's own class can't read" with test_tabs {
  play(() => {
    team = project_with_books()
    reschedule(team.kila, "k", 5)
    tab = team.ruth.open_tab("/")
    cases: [(Lesson, Text, List<Text>)] = [
      (5, "Pik i kam", []),
      (4, "Pik i kam", ["Pik", "kam"]),
      (1, "Mi na papa", ["Mi", "na", "papa"]),
    ]

    for (lesson, title, expected) in cases {
      tab.type("My class is at lesson", "{lesson}")
      tab.type("Search", title)
      tab.click(title)
      expect hard_words(tab) == expected
      expect tab.is_visible("Your class is at lesson {lesson}.") == (expected.size > 0)
      tab.click("Library")
    }
  })
}

test "a book's page and the shelves agree, wherever a class and a letter are" with test_tabs {
  set_time_limit(3m)
  play(() => {
    team = project()
    address = "/books/{team.published("Pik", "Nam.")}"  // It's approved for lesson 4, by its k.
    reach_lesson(team.kila, 12)
    for k_in in [2, 4, 5, 0] {
      reschedule(team.kila, "k", Lesson.of(k_in))
      teacher = teacher_at("teacher{k_in}", 1)
      (page, shelves) = (teacher.open_tab(address), teacher.open_tab("/"))
      for lesson in 2..=5 {
        reach_lesson(teacher, Lesson(lesson))
        wait(15s)
        var expected = List<Text>()
        if k_in == 0 or k_in > lesson { expected.push("Pik") }
        if lesson < 3 { expected.push("Nam") }
        expect (k_in, lesson, hard_words(page)) == (k_in, lesson, expected)
        expect (titles(shelves, "Ready") == ["Pik"]) == expected.is_empty()
      }

      for tab in [page, shelves] { tab.close() }
    }
  })
}

test "a class reads a book a page at a time, and it prints with every page" with test_tabs {
  play(() => {
    team = project()
    tab = team.ruth.open_tab("/books/{team.published("Pik", "Pik i kam.\n\nPapa!")}")
    tab.click("Read together")
    expect tab.texts(css(".big-page")) == ["Pik"]
    tab.click("Next page")
    expect tab.texts(css(".big-page")) == ["Pik i kam."] and tab.is_visible("Page 1 of 2")
    tab.press("right")
    tab.press("right")
    expect tab.texts(css(".big-page")) == ["Papa!"]
    tab.press("left")
    expect tab.is_visible("Page 1 of 2")
    tab.click("Close the book")

    tab.set_printing(true)
    expect tab.texts(css(".printed-book p")) == ["Pik", "Pik i kam.", "Papa!"]
    expect tab.is_visible("Maria · Lesson 4 · Edition 1") and not tab.is_visible("Read together")
  })
}

test "however a page is turned to, the class starts it at its top" with test_tabs {
  set_time_limit(2m)
  play(() => {
    team = project()
    long_page = "Pik i kam.\n".repeat(12)
    tab = team.ruth.open_tab("/books/{team.published("Pik", "{long_page}\n".repeat(3))}")
    tab.click("Read together")
    tab.click("Next page")
    top = tab.bounding_box(css(".big-page p")).y
    for (way, page) in [("Next page", 2), ("right", 3), ("Previous page", 2), ("left", 1)] {
      tab.scroll_by(css(".big-page"), 0.0, 400.0)
      expect tab.bounding_box(css(".big-page p")).y < top
      if way.ends_with("page") { tab.click(way) } else { tab.press(way) }
      expect tab.is_visible("Page {page} of 3") and tab.bounding_box(css(".big-page p")).y == top
    }
  })
}
