import json
import tasks
import test_tabs { css }
import unicode
import server/scenarios { TestClient, wait }
import ../share/order { sketch }
import ../share/story { Story }
import ./account { signed_in }
import ./lists { cards_in }
import ./main { play }
import ./people { invited }
import ./plan { adopt_plan, seen_plan }
import ./races { race }
import ./routes

with scenarios

// Plans what `sketch` describes, as in "a:1 n:2 ng".
pub fn plan_items(member: TestClient, letters: Str, whole_words: Str = "") {
  for item in sketch(letters, whole_words).items {
    member.send(Server.lessons.add(item.kind, item.text(), item.lesson, is_confirmed: true))
  }
}

pub fn teach(member: TestClient, letters: Str, whole_words: Str = "") {
  plan_items(member, letters, whole_words)
  adopt_plan(member)
}

pub fn planned(member: TestClient) -> Order { seen_plan(member).value.order }

pub fn seen_letter(member: TestClient, letter: Str) -> Seen<Item> {
  current = planned(member)
  Seen.of(current.items[position_of(current, :letter, letter)])
}

pub fn plan_lesson(member: TestClient, letter: Str, lesson: Lesson?) {
  member.send(Server.lessons.set_lesson(seen_letter(member, letter), lesson))
}

// Gives the letter this lesson in today's order, if it doesn't have it already.
pub fn reschedule(member: TestClient, letter: Str, lesson: Lesson?) {
  if seen_letter(member, letter).value.lesson == lesson { return }
  plan_lesson(member, letter, lesson)
  adopt_plan(member)
}

pub fn seen_order(member: TestClient) -> Seen<Order> { Seen.of(planned(member)) }

test "the committee lists, orders, schedules and removes letters" {
  play(() => {
    admin = signed_in("admin")
    admin.send(Server.lessons.add(:letter, " A, Ng\nn  q", none))
    admin.send(Server.lessons.add(:word, "a", 4))
    plan_lesson(admin, "a", 1)
    admin.send(Server.lessons.move_letter("n", "ng"))
    admin.send(Server.lessons.remove(seen_letter(admin, "q")))
    expect planned(admin) == sketch("a:1 n ng", words: "a:4")
  })
}

test "each mistake in a list is explained" {
  current = sketch("ä:1")
  expect with_added(current, :letter, "b A\u{308}", 2) fails e
    and e.message == "The letter “ä” is already listed."
  expect with_added(current, :letter, "b b", 2) fails e and e.message.contains("already listed")
  expect with_added(current, :letter, "abcdefg", 2) fails e
    and e.message.contains("up to 6 characters")
  expect with_added(current, :letter, " ,\u{200b}", 2) fails e and e.message == "Enter a letter."
  expect with_added(current, :word, each("wan-wan", "na.", "!"), 2) fails e
    and e.message.contains("isn't one word")

  too_many = List.filled_by(601, i => "w{i}").join(" ")
  expect with_added(current, :word, too_many, 2) fails e and e.message.contains("up to 600")
}

test "a whole word with a glottal stop that isn't a letter yet gets advice to add that first" {
  expect with_added(sketch("a:1"), :word, "ʼa", 2) fails e
    and e.message == "“'a” has a glottal stop that isn't in the alphabet. Add the letter ' first."
  expect with_added(with_added(sketch("a:1"), :letter, "ʼ", 3), :word, "ʼa", 2)
    == sketch("a:1 ':3", words: "'a:2")
}

test "a member is told to add the glottal stop just when that gets their whole word in" {
  mark = each("'", "’", "ʼ", "ʻ", "ꞌ", "\u{2032}")
  parts: List<Text> = ["", "a", "k", mark, ".", "-"]
  (without, with_stop) = (sketch("a:1 k:1"), sketch("a:1 k:1 ':1"))
  for word in parts.flat_map(x => parts.flat_map(y => parts.map(z => Text("{x}{y}{z}")))) {
    refusal = refusal_to_add(without, word) else continue
    would_help = refusal_to_add(with_stop, word) is none
    expect (word, refusal.contains("Add the letter ' first")) == (word, would_help)
    expect not (would_help and refusal.contains("Leave out"))
  }
}

fn refusal_to_add(current: Order, word: Str) -> Text? {
  _ = with_added(copy current, :word, word, 2) catch e { return e.message }
  none
}

test "no punctuation or mathematical sign but an apostrophe gets into a letter unasked" {
  for code in 0x21..0x20000 {
    c = Char.of(code) else continue
    category = unicode.category(c).label
    if c.is_space() or category.starts_with("C") { continue }

    (list, first) = ("mb{c} nd", characters.spelling_of("mb{c}").join(""))
    if c is ',' | ';' {
      expect with_added(Order {}, :letter, list, 9) == sketch("mb:9 nd:9")
      expect with_added(Order {}, :word, list, 9) == sketch("", words: "mb:9 nd:9")
    } else if (category.starts_with("P") or category == "Sm") and first != "mb'" {
      expect with_added(Order {}, :letter, list, 9) fails e and e.message.contains("“{first}”")
    } else {
      expect with_added(Order {}, :letter, list, 9).items.map(item => item.text()) == [first, "nd"]
    }
  }
}

test "a letter can't have so many accents that it could never be sent back to be removed" {
  // Each of these is saved as two accents.
  expect with_added(sketch("a:1"), :letter, "q" + "\u{344}".repeat(600_000), 2) fails e
    and e.message.contains("accents")

  // A nasal, creaky, rising vowel needs far fewer than this.
  expect with_added(sketch("a:1"), :letter, "ɨ" + "\u{301}".repeat(6), 2) succeeds
}

// An approval carries the whole order. This leaves half of the request for its stories.
test "whatever can be added, a whole order of such items fits in a request" {
  kind = each(Kind.all)
  base = each("q", "\u{1}", "\u{10428}", "\u{1d160}")
  filler = each("\u{301}", "\u{344}", "\u{1d167}", "\u{200b}", "\u{202e}", "\u{1}", "q")
  for length in [1, 6, 40] {
    for count in [0, 1, 2, 3, 4, 5, 6, 7, 8, 20, 5_000] {
      text = "{base}{filler.repeat(count)}".repeat(length)
      added = with_added(Order {}, kind, text, max_lesson, is_confirmed: true) catch _ { continue }
      expect json.encode(added).size * max_items <= routes.config().max_body / 2
    }
  }
}

test "inserting or removing a lesson renumbers just the later ones" {
  play(() => {
    admin = signed_in("admin")
    teach(admin, "a:1 n:2 ng", "na:3")
    admin.send(Server.lessons.insert_lesson(seen_order(admin), 2))
    expect planned(admin) == sketch("a:1 n:3 ng", words: "na:4")
    expect admin.send(Server.lessons.remove_lesson(seen_order(admin), 3)) fails e
      and e.message == "Move everything out of lesson 3 first."
    admin.send(Server.lessons.remove_lesson(seen_order(admin), 2))
    expect planned(admin) == sketch("a:1 n:2 ng", words: "na:3")

    plan_lesson(admin, "ng", 200)
    expect admin.send(Server.lessons.insert_lesson(seen_order(admin), 1)) fails e
      and e.message == "There can be up to 200 lessons."
    expect planned(admin) == sketch("a:1 n:2 ng:200", words: "na:3")
  })
}

test "a screen that's out of date can't undo another member's change" {
  play(() => {
    admin = signed_in("admin")
    teach(admin, "a:1")
    stale = seen_letter(admin, "a")
    plan_lesson(admin, "a", 2)
    expect admin.send(Server.lessons.set_lesson(stale, 3)) fails e and e.code == "changed_elsewhere"
    expect admin.send(Server.lessons.remove(stale)) fails e and e.code == "changed_elsewhere"
    admin.send(Server.lessons.remove(seen_letter(admin, "a")))
    expect admin.send(Server.lessons.set_lesson(stale, 3)) fails e
      and e.message == "Someone has removed that letter."
  })
}

test "two members who insert the same lesson at once insert it once" {
  play(() => {
    members = [signed_in("admin"), invited("kila", :committee).0]
    teach(members[0], "a:1")
    inserting = Server.lessons.insert_lesson(seen_order(members[0]), 1)
    _ = tasks.map_index(2, i => members[i].post_call(inserting))
    expect planned(members[0]) == sketch("a:2")
  })
}

test "two members who add the same letter at once add it once" {
  set_time_limit(2m)
  play(() => {
    members = [signed_in("admin"), invited("kila", :committee).0]
    replies = race([
      members[0].new_call(Server.lessons.add(:letter, "ä", 1)),
      members[1].new_call(Server.lessons.add(:letter, "A\u{308}", 2)),
    ])

    expect replies.map(reply => reply.status()).sorted() == [200, 400]
    expect planned(members[0]) == sketch(if replies[0].status() == 200 { "ä:1" } else { "ä:2" })
  })
}

// ## Through the page

test "the committee builds the lessons, and a teacher's open page follows" with test_tabs {
  play(() => {
    (tab, teacher) =
      (signed_in("admin").open_tab("/lessons"), invited("ruth").0.open_tab("/lessons"))
    expect teacher.is_visible("The committee hasn't listed the alphabet yet.")
    expect not teacher.is_visible("Add letters")

    tab.click("Add letters")
    tab.type("Letters", "a n n ng")
    tab.click("Add")
    expect tab.is_visible("The letter “n” is already listed.")
    tab.type("Letters", "a n ng q")
    tab.type("Lesson", "1")
    tab.click("Add")

    tab.click("Letter ng")
    tab.type("Lesson", "201")
    tab.click("Save")
    expect tab.is_visible("Choose a lesson from 1 to 200.")
    tab.type("Lesson", "2")
    tab.click("Save")

    tab.click("Change the letter q")
    tab.click("Remove")
    tab.click("Remove it")

    tab.click("Change lesson 2")
    tab.click("Add whole words here")
    tab.type("Whole words", "Bilong")
    tab.click("Add")
    tab.click("Change lesson 2")
    tab.click("Insert a lesson before this")
    wait(15s)
    expect teacher.is_visible("The committee hasn't listed the alphabet yet.")

    tab.click("Adopt as order 1")
    tab.click("Adopt it")
    wait(15s)
    for page in [tab, teacher] {
      expect page.is_visible("3 letters and 1 whole word, in 3 lessons")
      expect page.texts(css(".chart-letter b")) == ["a", "n", "ng"]
      expect page.texts(css(".chart-letter small")) == ["Lesson 1", "Lesson 1", "Lesson 3"]
      expect cards_in(page, 1) == ["a", "n"] and cards_in(page, 2).is_empty()
      expect cards_in(page, 3) == ["ng", "bilong"]
    }
  })
}

test "a pasted list adds the letters that were meant, and asks about odd ones" with test_tabs {
  play(() => {
    admin = signed_in("admin")
    teach(admin, "a:1 b:1 d:1 m:1 n:1")
    tab = admin.open_tab("/lessons")
    for list in ["mb; nd", "k'", "a: <ng> w"] {
      tab.click("Add letters")
      tab.type("Letters", list)
      tab.type("Lesson", "9")
      tab.click("Add")
    }

    agreed = "a:1 b:1 d:1 m:1 n:1 mb:9 nd:9 k':9"
    expect planned(admin) == sketch(agreed)
    expect Story { title: "mba" }.earliest_lesson(planned(admin)) == 9
    expect tab.is_visible("Punctuation or a sign would be part of “a:” and “<ng>”.")

    tab.click("Go back")
    expect planned(admin) == sketch(agreed)
    expect tab.value("Letters") == "a: <ng> w" and tab.value("Lesson") == "9"

    tab.click("Add")
    tab.click("Add them all")
    expect planned(admin) == sketch("{agreed} a::9 <ng>:9 w:9")
    expect tab.count(css("dialog")) == 0
  })
}

test "dragging moves a card to a lesson, and a letter within the alphabet" with test_tabs {
  play(() => {
    admin = signed_in("admin")
    teach(admin, "a:1 n:2 g")
    tab = admin.open_tab("/lessons")
    tab.drag("Move the letter g", "Change the letter n")
    tab.press_in("Move g in the alphabet", "space")
    tab.press("left")
    tab.press("space")
    expect planned(admin) == sketch("a:1 g:2 n:2")

    tab.click("Adopt as order 2")
    tab.click("Adopt it")
    expect admin.send(Server.lessons.order()) == sketch("a:1 g:2 n:2")
  })
}
