import calls { ExportCall }
import test_tabs { BrowserTab, css }
import server/scenarios { TestClient, kill, start, wait }
import ./account { joined, signed_in }
import ./lessons { plan_lesson, reschedule, seen_order, teach }
import ./library { hard_words }
import ./lists { badges, listed, titles }
import ./main { play }
import ./orders
import ./plan { adopt_plan, seen_plan }
import ./races { race }
import ./sample { project, project_with_books }

with scenarios

pub fn reach_lesson(teacher: TestClient, lesson: Lesson) {
  teacher.send(Server.classes.reach(place_of(teacher).0, lesson))
}

// The number of the class's order, and its lesson.
pub fn place_of(teacher: TestClient) -> (Int, Int) {
  class = teacher.send(Server.classes.mine())
  (class.order_number, class.lesson)
}

pub fn teacher_at(name: Str, lesson: Lesson) -> TestClient {
  teacher = joined(name)
  reach_lesson(teacher, lesson)
  teacher
}

pub fn move_class(teacher: TestClient, number: Int, lesson: Lesson) {
  teacher.send(moving_call(teacher, number, lesson))
}

// The call that the teacher's page would make now.
fn moving_call(teacher: TestClient, number: Int, lesson: Lesson) -> ExportCall<()> {
  class = teacher.send(Server.classes.mine())
  next = teacher.send(Server.orders.open(number))?.order else panic("it has been adopted")
  missed = moving.missed(class.order, class.lesson, next, lesson)
  Server.classes.move(class.order_number, number, lesson, missed)
}

test "a class begins on today's order when its teacher first sets a lesson" {
  play(() => {
    (admin, ruth) = (signed_in("admin"), joined("ruth"))
    expect reach_lesson(ruth, 2) fails e and e.message.contains("hasn't adopted")
    teach(admin, "a:1")
    reschedule(admin, "a", 2)
    expect place_of(ruth) == (2, 1)
    expect ruth.send(Server.classes.reach(1, 2)) fails e and e.message.contains("another order")

    reach_lesson(ruth, 1)
    reschedule(admin, "a", 1)
    expect place_of(ruth) == (2, 1)
  })
}

test "a class that was left behind follows a later order that only adds to its own" {
  play(() => {
    admin = signed_in("admin")
    teach(admin, "a:1 m:2")
    ruth = teacher_at("ruth", 2)
    reschedule(admin, "m", 3)
    expect place_of(ruth) == (1, 2)
    plan_lesson(admin, "m", 2)
    teach(admin, "p:3")
    expect place_of(ruth) == (3, 2)
  })
}

test "a move is refused if the class's order, or what it would miss, isn't what was shown" {
  play(() => {
    admin = signed_in("admin")
    teach(admin, "a:1 m:2 p:3")
    ruth = teacher_at("ruth", 3)
    reschedule(admin, "p", 2)
    stale = moving_call(ruth, 2, 2)
    reach_lesson(ruth, 2)
    expect ruth.send(stale) fails e and e.message.contains("would miss has changed")
    for number in [0, 3] {
      expect ruth.send(Server.classes.move(1, number, 1, [])) fails e and e.kind is :not_found
    }

    expect place_of(ruth) == (1, 2)
    move_class(ruth, 2, 200)
    expect ruth.send(stale) fails e and e.message.contains("another order")
    expect place_of(ruth) == (2, 200)
  })
}

test "a lesson that's set during an adoption never lands in an order that the teacher didn't see" {
  set_time_limit(2m)
  play(() => {
    admin = signed_in("admin")
    teach(admin, "a:1 m:2")
    ruth = teacher_at("ruth", 1)
    admin.send(Server.lessons.add(:letter, "p", 2))
    adopting = Server.plan.adopt(seen_plan(admin))
    replies = race([ruth.new_call(Server.classes.reach(1, 2)), admin.new_call(adopting)])
    expect replies[1].status() == 200
    expect place_of(ruth) == (if replies[0].status() == 200 { (1, 2) } else { (2, 1) })
  })
}

// ## Through the page

test "each teacher's lesson is remembered, even through a restart" with test_tabs {
  play(() => {
    (ruth, peter) = (joined("ruth"), joined("peter"))
    teach(signed_in("admin"), "a:1 m:2")
    ruth.open_tab("/").click("Next lesson")
    kill()
    start([])
    expect place_of(ruth) == (1, 2) and place_of(peter) == (1, 1)
  })
}

test "a class finishes its own order, and has every book shelved by that" with test_tabs {
  set_time_limit(2m)
  play(() => {
    team = project_with_books()
    reach_lesson(team.ruth, 4)
    tab = team.ruth.open_tab("/")
    team.plan_the_swap()
    adopt_plan(team.kila)
    _ = team.published("Susu", "Mi na susu.")
    wait(15s)
    expect tab.is_visible("Your class is on order 1. The committee has since adopted order 2.")
    expect listed(tab, "New in this lesson") == ["k"]
    expect titles(tab, "Ready") == ["Pik i kam", "Mi na papa", "Mama"]
    expect badges(tab, "Ready") == ["Lesson 4", "Lesson 2", "Lesson 1"]
    tab.click("6 books for later lessons")
    expect titles(tab, "Later")[..2] == ["Kukim pis", "Susu"]
    tab.type("Search", "susu")
    expect badges(tab, "Found") == ["Lesson 5", "Approved for 4"]

    tab.click("Susu")
    expect hard_words(tab) == ["susu"] and tab.is_visible("Your class is at lesson 4 of order 1.")
    expect tab.is_visible("Lesson 5 of order 1 (approved for 4) · by Maria")
    expect tab.has_text(css(".notice"), "In your class's order, its earliest lesson is 5.")
    tab.set_printing(true)
    expect tab.is_visible("Maria · Lesson 5 of order 1 (approved for 4) · Edition 1")

    peter = joined("peter")
    other = peter.open_tab("/")
    other.type("My class is at lesson", "4")
    expect place_of(peter) == (2, 4) and other.count(css(".notice")) == 0
    expect titles(other, "Ready") == ["Susu", "Mi na papa", "Mama"]
  })
}

test "knowing m and b never counts as knowing an mb that's adopted later" with test_tabs {
  set_time_limit(2m)
  play(() => {
    team = project_with_books()
    reach_lesson(team.ruth, 12)
    team.plan_the_swap()
    teach(team.kila, "mb:13")
    _ = team.published("Mambu", "Mi kisim mambu.")
    tab = team.ruth.open_tab("/")
    expect tab.is_visible("8 books up to lesson 12")
    tab.click("1 book for later lessons")
    expect badges(tab, "Later") == ["Fits no lesson", "Approved for 13"]
    tab.click("Mambu")
    expect tab.is_visible("Fits no lesson of order 1 (approved for 13) · by Maria")
    expect hard_words(tab) == ["mambu"] and tab.texts(css(".hard-words mark")) == ["mb"]
  })
}

test "a member whose class is on an earlier order still approves by today's" with test_tabs {
  play(() => {
    team = project()
    id = team.published("Pik", "Pik i kam.")
    reach_lesson(team.kila, 4)
    reschedule(team.kila, "k", 9)
    tab = team.kila.open_tab("/books/{id}")
    expect tab.is_visible("Lesson 4 of order 1 · by Maria")
    expect tab.is_visible("Today's order puts it in lesson 9.")
    tab.click("New edition for lesson 9")
    expect tab.is_visible("Lesson 4 of order 1 (approved for 9) · by Maria")
  })
}

fn start_moving(teacher: TestClient) -> BrowserTab {
  tab = teacher.open_tab("/")
  tab.click("Move my class")
  tab
}

fn is_suggested(tab: BrowserTab, lesson: Int) -> Bool {
  tab.is_visible("Suggested: lesson {lesson}.")
    and tab.value("At lesson") == "{lesson}"
    and tab.is_visible("Your class would miss nothing.")
}

test "a teacher moves their class and back, and is told what it would miss" with test_tabs {
  set_time_limit(2m)
  play(() => {
    team = project_with_books()
    reach_lesson(team.ruth, 4)
    peter = teacher_at("peter", 5)
    team.plan_the_swap()
    adopt_plan(team.kila)
    expect is_suggested(start_moving(peter), 5)

    phone = team.ruth.open_tab("/", browser: "phone")
    tab = start_moving(team.ruth)
    expect is_suggested(tab, 3)
    tab.type("At lesson", "4")
    expect listed(tab, "Missed") == ["s", "u"] and place_of(team.ruth) == (1, 4)
    phone.set_network(:offline)
    tab.click("Move to lesson 4 of order 2")
    expect titles(tab, "Ready") == ["Mi na papa", "Mama"] and tab.count(css("dialog")) == 0

    expect phone.has_text(css("main"), "Your class is on order 1.")
    phone.click("Next lesson")
    phone.set_network(:ok)
    wait(15s)
    expect phone.has_text(css("body"), "Your class is now on another order")
    expect place_of(team.ruth) == (2, 4) and phone.value("My class is at lesson") == "4"

    tab.click("Move my class")
    tab.type("At lesson", "4")
    expect listed(tab, "Missed") == ["k"]
    tab.click("Move to lesson 4 of order 1")
    expect titles(tab, "Ready") == ["Pik i kam", "Mi na papa", "Mama"]
  })
}

test "additions take along just the classes that haven't reached them" with test_tabs {
  set_time_limit(2m)
  play(() => {
    kila = project().kila
    teachers = [6, 7, 12].map(lesson => teacher_at("teacher{lesson}", Lesson(lesson)))
    plan_lesson(kila, "y", 13)
    teach(kila, "", "haus:7")
    expect teachers.map(teacher => place_of(teacher)) == [(2, 6), (1, 7), (1, 12)]
    expect teachers[0].open_tab("/").count(css(".notice")) == 0
    expect is_suggested(start_moving(teachers[2]), 12)

    tab = start_moving(teachers[1])
    expect is_suggested(tab, 6)
    tab.type("At lesson", "7")
    expect listed(tab, "Missed") == ["haus"]
    tab.type("Move to", "Order 1 (your class's)")
    expect is_suggested(tab, 7)
  })
}

test "after a lesson is inserted, a class keeps its books, and can move to the next number"
    with test_tabs {
  set_time_limit(2m)
  play(() => {
    team = project_with_books()
    reach_lesson(team.ruth, 5)
    team.kila.send(Server.lessons.insert_lesson(seen_order(team.kila), 3))
    adopt_plan(team.kila)
    tab = team.ruth.open_tab("/")
    expect titles(tab, "Ready") == ["Kukim pis", "Pik i kam", "Mi na papa", "Mama"]
    expect badges(tab, "Ready")[0] == "Lesson 5"
    tab.click("Move my class")
    expect is_suggested(tab, 6)
    expect team.ruth.send(Server.library.books()).map(book => book.edition) == List.filled(8, 1)
  })
}

// ## A class that hasn't begun

fn is_told_not_begun(tab: BrowserTab) -> Bool {
  tab.has_text(css("main"), "Your class hasn't begun")
}

test "a class that's begun at lesson 1 keeps its letters, and looking doesn't begin one"
    with test_tabs {
  set_time_limit(2m)
  play(() => {
    team = project_with_books()
    (ruth, peter) = (team.ruth.open_tab("/"), joined("peter").open_tab("/"))
    for tab in [ruth, peter] {
      expect is_told_not_begun(tab) and titles(tab, "Ready") == ["Mama"]
    }

    ruth.click("Begin at lesson 1")
    expect not is_told_not_begun(ruth)

    plan_lesson(team.kila, "i", 1)
    plan_lesson(team.kila, "m", 2)
    expect team.kila.open_tab("/lessons").is_visible("1 class would be left on earlier orders.")
    adopt_plan(team.kila)
    wait(15s)
    expect place_of(team.ruth) == (1, 1)
    expect listed(ruth, "New in this lesson") == ["a", "m"] and titles(ruth, "Ready") == ["Mama"]
    expect listed(peter, "New in this lesson") == ["a", "i"] and titles(peter, "Ready").is_empty()
    expect is_told_not_begun(peter) and peter.is_enabled("Begin at lesson 1")
  })
}

type Beginning = only_looks | begins | steps | chooses | moves

// For each screen that speaks of the class, whether it says where that is, and whether it says that
// it hasn't begun.
fn what_screens_say(tab: BrowserTab, book_id: Str) -> List<(Bool, Bool)> {
  tab.visit("/books/{book_id}")
  var shown = tab.texts(css("aside"))
  tab.click("Library")
  shown += tab.texts(css("main"))
  tab.click("Move my class")
  shown += tab.texts(css("dialog"))
  tab.click("Cancel")
  places = ["class is at", "class is on", "It's at"]
  shown.map(text => (places.any(it => text.contains(it)), text.contains("hasn't begun")))
}

test "a teacher is told where their class is just when no adoption can change its letters"
    with test_tabs {
  set_time_limit(2m)
  way = each(Beginning.all)
  play(() => {
    team = project()
    id = team.published("Pik", "Pik i kam.")
    plan_lesson(team.kila, "y", 13)
    adopt_plan(team.kila)
    tab = team.ruth.open_tab("/")
    match way {
      :only_looks => _ = what_screens_say(tab, id)
      :begins => tab.click("Begin at lesson 1")
      :steps => tab.click("Next lesson")
      :chooses => tab.type("My class is at lesson", "3")
      :moves => {
        tab.click("Move my class")
        tab.click("Move to lesson 1 of order 1")
      }
    }

    (said, taught) = (what_screens_say(tab, id), tab.texts(css(".known li")))
    reschedule(team.kila, "m", 9)
    wait(15s)
    is_kept = tab.texts(css(".known li")) == taught
    expect is_kept == (way is not :only_looks)
    expect said == List.filled(3, (is_kept, not is_kept))
  })
}

test "a class can't be begun before there's an order, or on one that its teacher hasn't seen"
    with test_tabs {
  play(() => {
    (admin, ruth) = (signed_in("admin"), joined("ruth"))
    tab = ruth.open_tab("/")
    expect is_told_not_begun(tab) and not tab.is_visible("Begin at lesson 1")
    teach(admin, "a:1 m:1")
    wait(15s)

    tab.set_network(:offline)
    reschedule(admin, "m", 2)
    tab.click("Begin at lesson 1")
    tab.set_network(:ok)
    wait(15s)
    expect tab.has_text(css("body"), "Your class is now on another order")
    expect is_told_not_begun(tab) and listed(tab, "New in this lesson") == ["a"]
  })
}
