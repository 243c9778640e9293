import calls { Edit }
import test_server
import test_tabs { BrowserTab, becomes_true, css }
import server/scenarios { TestClient, anonymous, wait }
import ./account { signed_in }
import ./classes { reach_lesson }
import ./drafts { Writing, rewrite, submit, write, writing_of }
import ./lessons { plan_items, plan_lesson, seen_letter, teach }
import ./lists { listed }
import ./main { play }
import ./people { id_of, invited }
import ./plan { adopt_plan }
import ./review { approve, return_story }
import ./sample { project, project_with_books }
import ./shelf { put_book_back, withdraw_book }
import ./library

with scenarios

fn described(placement: Placement) -> List<Text> {
  placement.stories.map(it => "{it.title} by {it.author}, {it.stage.name}, {it.earliest else 0}")
}

fn told(person: TestClient, order_number: Int = 1) -> List<Text> {
  described(person.send(Server.lesson_stories.in_order(order_number)))
}

test "each person is told only of the stories that they may see" {
  play(() => {
    (team, (bo, bo_id)) = (project(), invited("Bo", :author))
    _ = (team.published("Mama", "Mama."), team.sent("Papa", "Papa."))
    _ = (write(team.maria, "Nana", "Nana."), write(team.kila, "Kam", "Kam."))
    submit(bo, write(bo, "Susu", ""), "Susu.")
    _ = write(bo, "Pis", "Pis.")

    (mama, papa, susu) =
      ("Mama by Maria, in_library, 1", "Papa by Maria, waiting, 2", "Susu by Bo, waiting, 5")
    expect told(team.ruth) == [mama]
    expect told(team.maria) == [mama, papa, "Nana by Maria, draft, 3"]
    expect told(bo) == [mama, susu, "Pis by Bo, draft, 5"]
    expect told(team.kila) == [mama, papa, susu, "Kam by Kila, draft, 4"]
    expect described(team.kila.send(Server.lesson_stories.in_plan())) == told(team.kila)

    team.kila.send(Server.people.set_role(bo_id, :teacher))
    expect told(bo) == [mama] and told(team.kila).has(susu)
  })
}

test "only the committee gets the plan's stories, and nobody those of an order that wasn't adopted" {
  play(() => {
    team = project()
    for outsider in [team.maria, team.ruth] {
      expect outsider.send(Server.lesson_stories.in_plan()) fails e and e.kind is :forbidden
    }

    for number in [-1, 0, 2] {
      expect told(team.kila, number) fails e and e.kind is :not_found
    }

    expect told(team.kila).is_empty()
    expect told(anonymous()) fails e and e.kind is :signed_out
  })
}

test "a withdrawn book is its author's draft, and waits while a correction does" {
  play(() => {
    team = project()
    id = team.published("Mama", "Mama.")
    rewrite(team.maria, id, "Mama i kam.")
    withdraw_book(team.kila, id)
    expect told(team.maria) == ["Mama by Maria, draft, 4"]
    expect told(team.kila).is_empty() and told(team.ruth).is_empty()

    submit(team.maria, id, "Mama na papa.")
    for person in [team.maria, team.kila] { expect told(person) == ["Mama by Maria, waiting, 2"] }
    expect told(team.ruth).is_empty()

    return_story(team.kila, id, "Say more.")
    expect told(team.maria) == ["Mama by Maria, draft, 2"] and told(team.kila).is_empty()
  })
}

test "a story keeps the title and text that it was sent with, even if its draft is emptied" {
  play(() => {
    team = project()
    ids = [
      team.published("Mama", "Mama."),
      team.sent("Papa", "Papa."),
      write(team.maria, "A", "A."),
    ]
    for id in ids {
      emptied = Writing { story: Story { title: "Susu", text: " … \n\n!" }, target: 9 }
      _ = team.maria.send(Server.drafts.save(id, Edit.of(writing_of(team.maria, id), emptied)))
    }

    expect told(team.maria) == ["Mama by Maria, in_library, 1", "Papa by Maria, waiting, 2"]
  })
}

test "titles are sorted without regard to capitals or accents, and a shared one is listed twice" {
  play(() => {
    maria = project().maria
    for title in ["Papa", "mama", "Ápa", "Papa", "Nana"] {
      _ = write(maria, story.Title(title), "A.")
    }

    expect maria.send(Server.lesson_stories.in_order(1)).stories.map(it => it.title)
      == ["Ápa", "mama", "Nana", "Papa", "Papa"]
  })
}

test "an adopted order is checked with today's letters, and the plan with only its own" {
  play(() => {
    admin = signed_in("admin")
    teach(admin, "a:1 m:1 b:2")
    _ = write(admin, "A", "Amba.")
    plan_items(admin, "mb:3")
    expect told(admin) == ["A by Admin, draft, 2"]
    expect described(admin.send(Server.lesson_stories.in_plan())) == ["A by Admin, draft, 3"]

    adopt_plan(admin)
    admin.send(Server.lessons.remove(seen_letter(admin, "mb")))
    expect told(admin, 1) == ["A by Admin, draft, 0"] and told(admin, 2) == ["A by Admin, draft, 3"]
    expect described(admin.send(Server.lesson_stories.in_plan())) == ["A by Admin, draft, 2"]
  })
}

test "a person's stamp stays the same until something that they're told of changes" {
  play(() => {
    team = project()
    (id, asking) = (team.sent("Mama", "Mama."), Server.lesson_stories.stamp())
    (kilas, marias) = (team.kila.send(asking), team.maria.send(asking))
    expect team.kila.send(Server.lesson_stories.in_plan()).stamp == kilas

    reach_lesson(team.ruth, 3)
    _ = write(team.maria, "Papa", "Papa.")
    expect team.kila.send(asking) == kilas and team.maria.send(asking) != marias
    submit(team.maria, id, "Mama!")
    expect team.kila.send(asking) != kilas
  })
}

// ## Through the page

// What's beside each lesson in turn, and then beside the stories that fit none.
fn numbers(tab: BrowserTab) -> Text {
  tab.texts(css(".story-count"))
    .join(" ")
    .replace("No stories", "-")
    .replace(" stories", "")
    .replace(" story", "")
}

const first_numbers = "1 1 - 1 1 2 - 1 - 1 - - -"

// Opens the list if it's closed, and checks it against its number.
fn open_stories(tab: BrowserTab, place: Str) -> List<Text> {
  (button, list) = (css("button[aria-label$=' for {place}']"), "Stories for {place}")
  if tab.attribute(button, "aria-expanded") == "false" { tab.click(button) }
  (titles, authors, stages) = (
    listed(tab, list, part: "a"),
    listed(tab, list, part: "small"),
    listed(tab, list, part: ".badge"),
  )
  expect tab.texts(button) == [titles.size.with_noun("story", "stories")]
  List.filled_by(titles.size, i => "{titles[i]}, {authors[i]}, {stages[i]}")
}

test "a teacher sees each lesson's number of stories, and opens a book from its list"
    with test_tabs {
  set_time_limit(2m)
  play(() => {
    tab = project_with_books().ruth.open_tab("/lessons")
    expect numbers(tab) == first_numbers and not tab.is_visible("Kokomo")
    expect open_stories(tab, "lesson 6")
      == ["Kanu i go, Maria, In the library", "Kokomo, Maria, In the library"]
    tab.click("Kokomo")
    expect tab.address().starts_with("/books/") and tab.texts(css("h1"))[0] == "Kokomo"
    expect tab.count(css(".story-count")) == 0
  })
}

test "open pages follow a story from its draft to the library" with test_tabs {
  set_time_limit(2m)
  play(() => {
    team = project_with_books()
    (author, member, teacher) = (
      team.maria.open_tab("/lessons"),
      team.kila.open_tab("/lessons?order=1"),
      team.ruth.open_tab("/lessons"),
    )

    id = write(team.maria, "Nana", "Nana na mama.", target: 6)
    wait(5s)
    expect open_stories(author, "lesson 3") == ["Nana, Maria, Draft"]
    expect author.attribute("Nana", "href") == "/stories/{id}"
    expect numbers(member) == first_numbers and numbers(teacher) == first_numbers

    submit(team.maria, id, "Nana na mama.")
    wait(5s)
    for tab in [author, member] {
      expect open_stories(tab, "lesson 3") == ["Nana, Maria, Waiting"]
    }

    expect author.attribute("Nana", "href") == "/stories/{id}"
    expect member.attribute("Nana", "href") == "/review/{id}"
    expect numbers(teacher) == first_numbers

    approve(team.kila, id)
    wait(5s)
    for tab in [author, member, teacher] {
      expect numbers(tab) == "1 1 1 1 1 2 - 1 - 1 - - -"
      expect open_stories(tab, "lesson 3") == ["Nana, Maria, In the library"]
      expect tab.attribute("Nana", "href") == "/books/{id}"
    }
  })
}

test "an author who is made a teacher doesn't see their waiting story until it's published"
    with test_tabs {
  set_time_limit(2m)
  play(() => {
    team = project_with_books()
    id = team.sent("Nana", "Nana na mama.")
    team.kila.send(Server.people.set_role(id_of(team.kila, "Maria"), :teacher))
    (teacher, member) = (team.maria.open_tab("/lessons"), team.kila.open_tab("/lessons"))
    expect numbers(teacher) == first_numbers
    expect open_stories(member, "lesson 3") == ["Nana, Maria, Waiting"]

    approve(team.kila, id)
    wait(5s)
    for tab in [teacher, member] {
      expect open_stories(tab, "lesson 3") == ["Nana, Maria, In the library"]
    }
  })
}

test "a story counts by the text that was sent, until it's returned" with test_tabs {
  set_time_limit(2m)
  play(() => {
    team = project_with_books()
    id = team.sent("Nana", "Nana na mama.")
    rewrite(team.maria, id, "Nana i kam.")
    tab = team.maria.open_tab("/lessons")
    expect numbers(tab) == "1 1 1 1 1 2 - 1 - 1 - - -"
    expect open_stories(tab, "lesson 3") == ["Nana, Maria, Waiting"]

    return_story(team.kila, id, "Say more.")
    wait(5s)
    expect numbers(tab) == "1 1 - 2 1 2 - 1 - 1 - - -"
    expect open_stories(tab, "lesson 4")
      == ["Pik i kam, Maria, In the library", "Nana, Maria, Draft"]
  })
}

test "a list goes by stage, what fits no lesson has its own, and an empty draft is in none"
    with test_tabs {
  set_time_limit(2m)
  play(() => {
    team = project_with_books()
    _ = (team.sent("Susu", "Mi na susu."), write(team.maria, "Mun", "Mun i kam."))
    _ = (write(team.maria, "Yam", "Mi kisim yam."), write(team.maria, "Papa", ""))
    tab = team.maria.open_tab("/lessons")
    expect numbers(tab) == "1 1 - 1 3 2 - 1 - 1 - - 1"
    expect open_stories(tab, "lesson 5")
      == ["Kukim pis, Maria, In the library", "Susu, Maria, Waiting", "Mun, Maria, Draft"]
    expect open_stories(tab, "no lesson") == ["Yam, Maria, Draft"]
  })
}

test "a book with a correction waiting counts once, and moves when that's published"
    with test_tabs {
  set_time_limit(2m)
  play(() => {
    team = project_with_books()
    id = team.ruth.send(Server.library.books())[1].id
    submit(team.maria, id, "Mama i kam.")
    tabs = [team.maria.open_tab("/lessons"), team.kila.open_tab("/lessons?order=1")]
    for tab in tabs {
      expect numbers(tab) == first_numbers
      expect open_stories(tab, "lesson 1") == ["Mama, Maria, In the library"]
    }

    approve(team.kila, id)
    wait(5s)
    for tab in tabs {
      expect numbers(tab) == "- 1 - 2 1 2 - 1 - 1 - - -"
      expect open_stories(tab, "lesson 4")
        == ["Mama, Maria, In the library", "Pik i kam, Maria, In the library"]
    }
  })
}

test "a book with a new letter fits no lesson of an earlier order" with test_tabs {
  set_time_limit(2m)
  play(() => {
    team = project_with_books()
    teach(team.kila, "mb:13")
    _ = team.published("Mambu", "Mi kisim mambu.")
    tab = team.ruth.open_tab("/lessons")
    expect numbers(tab) == "1 1 - 1 1 2 - 1 - 1 - - 1 -"
    expect open_stories(tab, "lesson 13") == ["Mambu, Maria, In the library"]

    tab.type("Order shown", "Order 1")
    expect numbers(tab) == "1 1 - 1 1 2 - 1 - 1 - - 1"
    expect open_stories(tab, "no lesson") == ["Mambu, Maria, In the library"]
  })
}

test "an open page of an earlier order follows the adoption of a new letter" with test_tabs {
  set_time_limit(2m)
  play(() => {
    team = project()
    _ = team.published("Mambu", "Mi kisim mambu.")
    tab = team.ruth.open_tab("/lessons?order=1")
    expect numbers(tab) == "- - - - - - - - 1 - - - -"
    teach(team.kila, "mb:13")
    wait(5s)
    expect numbers(tab) == "- - - - - - - - - - - - 1"
  })
}

test "if the stories can't be counted, the page says so, shows no old numbers, and tries again"
    with test_tabs {
  set_time_limit(2m)
  play(() => {
    team = project()
    tab = team.ruth.open_tab("/lessons")
    tab.set_network(:lost_request(test_server.every_time), only: "/_calls/lesson_stories/in_order")
    _ = team.published("Mama", "Mama.")
    expect becomes_true(1m, () => tab.has_text(css("main"), "The stories couldn't be counted."))
    expect tab.texts(css(".story-count")) == List.filled(13, Text("Not counted"))

    tab.set_network(:ok)
    wait(1m)
    expect numbers(tab) == "1 - - - - - - - - - - - -"
    expect not tab.has_text(css("main"), "couldn't be counted")
  })
}

// ## In the plan
// Its board has an empty lesson after the last.

test "the plan places the stories as if it were adopted, and order 1 stays as it was"
    with test_tabs {
  set_time_limit(2m)
  play(() => {
    team = project_with_books()
    tab = team.kila.open_tab("/lessons")
    expect numbers(tab) == "{first_numbers} -"
    team.plan_the_swap()
    wait(5s)
    expect numbers(tab) == "1 1 - - 2 2 - 1 - 1 - - - -"
    expect open_stories(tab, "lesson 5")
      == ["Kukim pis, Maria, In the library", "Pik i kam, Maria, In the library"]

    tab.type("Order shown", "Order 1 (today's)")
    expect numbers(tab) == first_numbers
    expect numbers(team.maria.open_tab("/lessons")) == first_numbers
  })
}

test "a plan with no letters still lists the stories that would fit no lesson" with test_tabs {
  play(() => {
    admin = signed_in("admin")
    teach(admin, "a:1")
    submit(admin, write(admin, "A", ""), "A.")
    admin.send(Server.lessons.remove(seen_letter(admin, "a")))
    expect open_stories(admin.open_tab("/lessons"), "no lesson") == ["A, Admin, Waiting"]
  })
}

fn give_lesson(tab: BrowserTab, letter: Str, lesson: Int) {
  tab.click("Change the letter {letter}")
  tab.type("Lesson", "{lesson}")
  tab.click("Save")
}

test "the plan can be edited while it's being counted, and shows no numbers from before an edit"
    with test_tabs {
  set_time_limit(2m)
  play(() => {
    team = project_with_books()
    tab = team.kila.open_tab("/lessons")
    expect open_stories(tab, "lesson 5") == ["Kukim pis, Maria, In the library"]
    tab.set_network(:lost_reply(test_server.every_time), only: "/_calls/lesson_stories/in_plan")
    for (letter, lesson) in [("s", 4), ("u", 4), ("k", 5)] {
      give_lesson(tab, letter, lesson)
      expect tab.count(css("dialog")) == 0
      expect seen_letter(team.kila, letter).value.lesson == lesson
      expect tab.texts(css(".story-count")) == List.filled(14, Text("Counting…"))
      expect tab.count(css(".lesson-stories")) == 0
    }

    tab.set_network(:ok)
    wait(30s)
    expect numbers(tab) == "1 1 - - 2 2 - 1 - 1 - - - -"
    expect tab.texts(css(".lesson-stories a")) == ["Kukim pis", "Pik i kam"]
  })
}

test "a card that's been dragged but not yet saved isn't shown with the old numbers"
    with test_tabs {
  set_time_limit(2m)
  play(() => {
    team = project()
    _ = team.published("Mama", "Mama.")
    tab = team.kila.open_tab("/lessons")
    tab.set_network(:late_request(1s))
    tab.drag("Move the letter m", "Change the letter p")
    expect seen_letter(team.kila, "m").value.lesson == 1
    expect tab.texts(css(".story-count")) == List.filled(14, Text("Counting…"))
    wait(5s)
    expect numbers(tab) == "- 1 - - - - - - - - - - - -"
  })
}

test "the numbers come right after a change that was undone before the page heard of it"
    with test_tabs {
  set_time_limit(2m)
  play(() => {
    team = project()
    id = team.published("Mama", "Mama.")
    teach(team.kila, "z")
    tab = team.ruth.open_tab("/lessons")
    tab.set_network(:lost_reply(test_server.every_time), only: "/_calls/live")
    withdraw_book(team.kila, id)
    tab.type("Order shown", "Order 1")
    expect numbers(tab) == "- - - - - - - - - - - - -"
    put_book_back(team.kila, id)
    wait(5s)
    expect numbers(tab) == "1 - - - - - - - - - - - -"
  })
}

test "on a phone, the numbers and their lists fit, whatever the titles" with test_tabs {
  set_time_limit(2m)
  play(() => {
    team = project()
    _ = team.published(story.Title("Mama".repeat(20)), "Mama.")
    submit(team.kila, write(team.kila, "Papa", ""), "Papa bilong mi.")
    plan_lesson(team.kila, "p", none)
    for (address, place) in [("/lessons", "no lesson"), ("/lessons?order=1", "lesson 7")] {
      tab = team.kila.open_tab(address)
      tab.resize(360, 640)
      expect open_stories(tab, "lesson 1").size == 1
        and open_stories(tab, place) == ["Papa, Kila, Waiting"]
      expect not tab.overflows_horizontally(css("html"))
      for box in tab.bounding_boxes(css(".story-count, .lesson-stories :is(a, .badge)")) {
        expect box.x >= 0.0 and box.x + box.width <= 360.0
      }

      for cards in tab.bounding_boxes(css(".lessons .tiles")) { expect cards.width >= 100.0 }
    }
  })
}
