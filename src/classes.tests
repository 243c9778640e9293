import test_tabs { css }
import server/scenarios { TestClient, kill, start, wait }
import ./account { joined, signed_in }
import ./lessons { plan_lesson, reschedule, teach }
import ./library { badges, hard_words, titles }
import ./main { play }
import ./plan { adopt_plan }
import ./sample { project }

with scenarios

pub fn reach_lesson(teacher: TestClient, lesson: Lesson) {
  teacher.send(Server.classes.reach(place_of(teacher).0, lesson))
}

// The number of the class's order, and its lesson.
pub fn place_of(teacher: TestClient) -> (Int, Int) {
  class = teacher.send(Server.classes.mine())
  (class.order_number, class.lesson)
}

pub fn teacher_at(name: Str, lesson: Lesson) -> TestClient {
  teacher = joined(name)
  reach_lesson(teacher, lesson)
  teacher
}

test "a class begins on today's order when its teacher first sets a lesson" {
  play(() => {
    (admin, ruth) = (signed_in("admin"), joined("ruth"))
    expect reach_lesson(ruth, 2) fails e and e.message.contains("hasn't adopted")
    teach(admin, "a:1")
    reschedule(admin, "a", 2)
    expect place_of(ruth) == (2, 1)
    expect ruth.send(Server.classes.reach(1, 2)) fails e and e.message.contains("another order")

    reach_lesson(ruth, 1)
    reschedule(admin, "a", 1)
    expect place_of(ruth) == (2, 1)
  })
}

test "a class that was left behind follows a later order that only adds to its own" {
  play(() => {
    admin = signed_in("admin")
    teach(admin, "a:1 m:2")
    ruth = teacher_at("ruth", 2)
    reschedule(admin, "m", 3)
    expect place_of(ruth) == (1, 2)
    plan_lesson(admin, "m", 2)
    teach(admin, "p:3")
    expect place_of(ruth) == (3, 2)
  })
}

// ## Through the page

test "each teacher's lesson is remembered, even through a restart" with test_tabs {
  play(() => {
    (ruth, peter) = (joined("ruth"), joined("peter"))
    teach(signed_in("admin"), "a:1 m:2")
    ruth.open_tab("/").click("Next lesson")
    kill()
    start([])
    expect place_of(ruth) == (1, 2) and place_of(peter) == (1, 1)
  })
}

test "a class finishes its own order, and has every book shelved by that" with test_tabs {
  set_time_limit(2m)
  play(() => {
    team = project()
    team.fill_library()
    reach_lesson(team.ruth, 4)
    tab = team.ruth.open_tab("/")
    team.plan_the_swap()
    adopt_plan(team.kila)
    _ = team.published("Susu", "Mi na susu.")
    wait(15s)
    expect tab.is_visible("Your class is on order 1. The committee has since adopted order 2.")
    expect tab.texts(css("[aria-label='New in this lesson'] li")) == ["k"]
    expect titles(tab, "Ready") == ["Pik i kam", "Mi na papa", "Mama"]
    expect badges(tab, "Ready") == ["Lesson 4", "Lesson 2", "Lesson 1"]
    tab.click("6 books for later lessons")
    expect titles(tab, "Later")[..2] == ["Kukim pis", "Susu"]
    tab.type("Search", "susu")
    expect badges(tab, "Found") == ["Lesson 5", "Approved for 4"]

    tab.click("Susu")
    expect hard_words(tab) == ["susu"] and tab.is_visible("Your class is at lesson 4 of order 1.")
    expect tab.is_visible("Lesson 5 of order 1 (approved for 4) · by Maria")
    expect tab.has_text(css(".notice"), "In your class's order, its earliest lesson is 5.")
    tab.set_printing(true)
    expect tab.is_visible("Maria · Lesson 5 of order 1 (approved for 4) · Edition 1")

    peter = joined("peter")
    other = peter.open_tab("/")
    other.type("My class is at lesson", "4")
    expect place_of(peter) == (2, 4) and other.count(css(".notice")) == 0
    expect titles(other, "Ready") == ["Susu", "Mi na papa", "Mama"]
  })
}

test "knowing m and b never counts as knowing an mb that's adopted later" with test_tabs {
  set_time_limit(2m)
  play(() => {
    team = project()
    team.fill_library()
    reach_lesson(team.ruth, 12)
    team.plan_the_swap()
    teach(team.kila, "mb:13")
    _ = team.published("Mambu", "Mi kisim mambu.")
    tab = team.ruth.open_tab("/")
    expect tab.is_visible("8 books up to lesson 12")
    tab.click("1 book for later lessons")
    expect badges(tab, "Later") == ["Fits no lesson", "Approved for 13"]
    tab.click("Mambu")
    expect tab.is_visible("Fits no lesson of order 1 (approved for 13) · by Maria")
    expect hard_words(tab) == ["mambu"] and tab.texts(css(".hard-words mark")) == ["mb"]
  })
}

test "a member whose class is on an earlier order still approves by today's" with test_tabs {
  play(() => {
    team = project()
    id = team.published("Pik", "Pik i kam.")
    reach_lesson(team.kila, 4)
    reschedule(team.kila, "k", 9)
    tab = team.kila.open_tab("/books/{id}")
    expect tab.is_visible("Lesson 4 of order 1 · by Maria")
    expect tab.is_visible("Today's order puts it in lesson 9.")
    tab.click("New edition for lesson 9")
    expect tab.is_visible("Lesson 4 of order 1 (approved for 9) · by Maria")
  })
}
