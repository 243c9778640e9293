import test_server
import test_tabs { BrowserTab, css }
import server/scenarios { TestClient, kill, start, wait }
import ../share/order { Lesson, sketch }
import ./account { signed_in }
import ./classes { place_of, reach_lesson, teacher_at }
import ./drafts { submit, write }
import ./lessons { plan_items, plan_lesson, planned, reschedule, seen_letter, teach }
import ./lists { cards_in, listed, titles }
import ./main { play }
import ./people { id_of, invited }
import ./races { race }
import ./review { return_story, seen_proposal }
import ./sample { project, project_with_books }
import ./shelf { seen_version, withdraw_book }
import ./state { Class }
import ./library

with scenarios

pub fn seen_plan(member: TestClient) -> Seen<Plan> {
  Seen.of(member.send(Server.plan.current()).plan)
}

pub fn adopt_plan(member: TestClient) { member.send(Server.plan.adopt(seen_plan(member))) }

test "in a new project, no story can be sent until the first order is adopted" {
  play(() => {
    (admin, (maria, _)) = (signed_in("admin"), invited("maria", :author))
    plan_items(admin, "a:1 m:1")
    kill()
    start([])
    id = write(maria, "Mama", "")
    expect submit(maria, id, "Mama.") fails e and e.message.contains("fits no lesson")
    expect seen_plan(admin).value.based_on == 0

    adopt_plan(admin)
    expect seen_plan(admin).value.based_on == 1
    submit(maria, id, "Mama.")
  })
}

// test/upgrade.py opens real data from before orders were numbered.
test "a class that was saved with an empty order keeps its lesson, and is taught nothing unasked" {
  var db = State {}
  db.classes.put("ruth", Class { order_number: 0, lesson: 5 })
  db.classes.put("peter", Class { order_number: 0, lesson: 1 })
  upgrade(edit db, Moment.epoch())
  expect db.today_number() == 0

  db.plan = sketch("a:2")
  add_order(edit db, Moment.epoch())
  expect db.classes.get("ruth") == Class { order_number: 0, lesson: 5 }
  expect db.classes.get("peter") == Class { order_number: 1, lesson: 1 }
}

test "a plan whose changes were undone by hand has nothing to adopt or discard" {
  play(() => {
    admin = signed_in("admin")
    teach(admin, "a:1 m:2", "ma:1 am:1")
    plan_lesson(admin, "m", 3)
    plan_lesson(admin, "m", 2)
    admin.send(Server.lessons.move_letter("m", "a"))
    admin.send(Server.lessons.move_letter("m", none))
    admin.send(Server.lessons.remove(Seen.of(sketch("", "ma:1").items[0])))
    plan_items(admin, "", "ma:1")

    seen = seen_plan(admin)
    expect admin.send(each(Server.plan.adopt(seen), Server.plan.discard(seen))) fails e
      and e.message == "The plan has no changes."
  })
}

test "a late call can't decide on the same plan, once it's for changing another order" {
  play(() => {
    admin = signed_in("admin")
    teach(admin, "a:1")
    plan_lesson(admin, "a", 2)
    stale = seen_plan(admin)
    reschedule(admin, "a", 3)
    plan_lesson(admin, "a", 2)
    expect admin.send(each(Server.plan.adopt(stale), Server.plan.discard(stale))) fails e
      and e.code == "changed_elsewhere"
  })
}

test "an approval is refused if it showed an earlier order, even one that's just like today's" {
  play(() => {
    team = project()
    (book, story) = (team.published("Pik", "Pik."), team.sent("Mama", "Mama."))
    reschedule(team.kila, "k", 9)
    approvals = [
      Server.review.publish(seen_proposal(team.kila, story)),
      Server.shelf.approve_again(seen_version(team.kila, book)),
    ]

    for lesson in [8, 9] { reschedule(team.kila, "k", Lesson(lesson)) }
    for approval in approvals {
      expect team.kila.send(approval) fails e and e.code == "changed_elsewhere"
    }

    expect team.ruth.send(Server.library.books()).map(it => (it.id, it.edition)) == [(book, 1)]
  })
}

test "an author or a teacher can't read, change, adopt or discard the plan" {
  play(() => {
    team = project()
    team.plan_the_swap()
    (seen, letter) = (seen_plan(team.kila), seen_letter(team.kila, "s"))
    for outsider in [team.maria, team.ruth] {
      expect outsider.send(Server.plan.current()) fails e and e.kind is :forbidden
      expect outsider.send(Server.plan.effects()) fails e and e.kind is :forbidden
      for call in [
        Server.lessons.set_lesson(letter, 7),
        Server.plan.adopt(seen),
        Server.plan.discard(seen),
      ] {
        expect outsider.send(call) fails e and e.kind is :forbidden
      }
    }

    expect seen_plan(team.kila).value == seen.value
  })
}

test "a plan is adopted once, even if the server crashes or its disk fails" {
  set_time_limit(5m)
  play(() => {
    admin = signed_in("admin")
    plan_items(admin, "a:1")
    adopting = Server.plan.adopt(seen_plan(admin))
    same_call = admin.with_header("idempotency-key", "adopt")
    _ = simulate(() => same_call.post_call(adopting))
    same_call.send(adopting)
    expect seen_plan(admin).value.based_on == 1
      and admin.send(Server.lessons.order()) == sketch("a:1")
  })
}

type Rival = adopt | discard | move_a_letter

test "whatever an adoption races with, it adopts what was on screen or nothing" {
  set_time_limit(2m)
  rival = each(Rival.all)
  play(() => {
    (admin, (kila, _)) = (signed_in("admin"), invited("kila", :committee))
    plan_items(admin, "a:1")
    (seen, letter) = (seen_plan(admin), seen_letter(admin, "a"))
    rival_call = match rival {
      :adopt => Server.plan.adopt(seen)
      :discard => Server.plan.discard(seen)
      :move_a_letter => Server.lessons.set_lesson(letter, 2)
    }

    replies = race([admin.new_call(Server.plan.adopt(seen)), kila.new_call(rival_call)])
    has_won = replies[0].status() == 200
    expect replies[1].status() == (if has_won and rival is not :move_a_letter { 400 } else { 200 })
    is_adopted = has_won or rival is :adopt
    expect seen_plan(admin).value.based_on == (if is_adopted { 1 } else { 0 })
    today = admin.send(Server.lessons.order())
    expect today == sketch(if is_adopted { "a:1" } else { "" })
    expect planned(admin) == (if rival is :move_a_letter { sketch("a:2") } else { today })
  })
}

// ## Through the page

test "a plan changes nothing for others, outlasts a restart, and can be discarded" with test_tabs {
  set_time_limit(2m)
  play(() => {
    team = project_with_books()
    first_order = team.ruth.send(Server.lessons.order())
    team.plan_the_swap()
    for outsider in [team.ruth, team.maria] {
      page = outsider.open_tab("/lessons")
      expect cards_in(page, 4) == ["k"]
      expect not page.screen().lower_ascii().contains("plan")
    }

    susu = team.ruth.send(Server.library.open(team.published("Susu", "Mi na susu."), none))
    expect susu.lesson == 5 and susu.order == first_order
    kill()
    start([])

    tab = team.kila.open_tab("/lessons")
    expect cards_in(tab, 4) == ["s", "u"]
    expect tab.texts(css(".plan-status p")) == ["Not adopted yet. Today's order is order 1."]
    tab.click("Discard")
    tab.click("Cancel")
    expect planned(team.kila) != first_order
    tab.click("Discard")
    tab.click("Discard it")
    expect tab.texts(css(".plan-status p")) == ["No changes are planned. Today's order is order 1."]
    expect tab.count(css(".plan-status button")) == 0 and planned(team.kila) == first_order
    expect adopt_plan(team.kila) fails e and e.message == "The plan has no changes."
  })
}

test "a member can't adopt or discard a plan that has changed behind their screen" with test_tabs {
  (button, confirmation) = each(("Adopt as order 2", "Adopt it"), ("Discard", "Discard it"))
  is_late = each(false, true)
  play(() => {
    (kila, admin) = (project().kila, signed_in("admin"))
    plan_lesson(kila, "s", none)
    tab = kila.open_tab("/lessons")
    tab.click(button)
    if is_late {
      tab.set_network(:late_request(5s))
      tab.click(confirmation)
    }

    plan_lesson(admin, "s", 7)
    wait(10s)
    if not is_late { tab.click(confirmation) }
    expect tab.has_text(css("body"), "has changed since")
    expect seen_letter(kila, "s").value.lesson == 7 and seen_plan(kila).value.based_on == 1
  })
}

test "the committee is shown the letters and books that a plan would move" with test_tabs {
  set_time_limit(2m)
  play(() => {
    team = project_with_books()
    withdraw_book(team.kila, team.published("Kam", "Kam."))
    team.plan_the_swap()
    tab = team.kila.open_tab("/lessons")
    expect listed(tab, "Changes") == [
      "The letter k moves from lesson 4 to lesson 5",
      "The letter s moves from lesson 5 to lesson 4",
      "The letter u moves from lesson 5 to lesson 4",
    ]
    expect listed(tab, "Books that would move") == ["Pik i kam moves from lesson 4 to lesson 5"]
    expect tab.is_visible("0 classes would be left on earlier orders.")

    tab.click("Discard")
    tab.click("Discard it")
    expect not tab.is_visible("What would change")
    tab.click("Change lesson 3")
    tab.click("Insert a lesson before this")
    expect listed(tab, "Books that would move") == [
      "Singsing moves from lesson 10 to lesson 11",
      "Pik i kam moves from lesson 4 to lesson 5",
      "Kukim pis moves from lesson 5 to lesson 6",
      "Kanu i go moves from lesson 6 to lesson 7",
      "Dok bilong mi moves from lesson 8 to lesson 9",
      "Kokomo moves from lesson 6 to lesson 7",
    ]
  })
}

test "the committee is shown what would fit no lesson, if it's waiting or in the library"
    with test_tabs {
  set_time_limit(2m)
  play(() => {
    team = project_with_books()
    (_, _, returned) =
      (team.sent("Susu", "Mi na susu."), team.sent("Papa", "Papa."), team.sent("Pis", "Pis."))
    return_story(team.kila, returned, "Say more.")
    plan_lesson(team.kila, "s", none)
    tab = team.kila.open_tab("/lessons")
    expect listed(tab, "Stories that would fit no lesson") == ["Susu"]
    expect listed(tab, "Books that would move") == [
      "Singsing moves from lesson 10 to no lesson",
      "Kukim pis moves from lesson 5 to no lesson",
      "Kanu i go moves from lesson 6 to no lesson",
      "Dok bilong mi moves from lesson 8 to no lesson",
      "Kokomo moves from lesson 6 to no lesson",
    ]
  })
}

test "the committee is shown what's added or removed, and how many classes would be left"
    with test_tabs {
  set_time_limit(2m)
  play(() => {
    kila = project().kila
    for lesson in [6, 7, 12] { _ = teacher_at("teacher{lesson}", Lesson(lesson)) }
    plan_lesson(kila, "y", 13)
    plan_items(kila, "", "haus:7")
    tab = kila.open_tab("/lessons")
    expect listed(tab, "Changes") == [
      "The letter y moves from no lesson to lesson 13",
      "The whole word haus is added, with lesson 7",
    ]
    expect tab.is_visible("2 classes would be left on earlier orders.")
    expect tab.is_visible("No book's earliest lesson would change.")

    adopt_plan(kila)
    kila.send(Server.lessons.remove(seen_letter(kila, "w")))
    kila.send(Server.lessons.move_letter("b", "a"))
    wait(15s)
    expect listed(tab, "Changes") == [
      "The letter w is removed",
      "The alphabet is rearranged. Today it goes: a ai b d e g h i k l m n ng o p r s t u w y",
    ]
    expect tab.is_visible("3 classes would be left on earlier orders.")
  })
}

test "rearranging the alphabet moves no book, and leaves no class behind" with test_tabs {
  set_time_limit(2m)
  play(() => {
    team = project_with_books()
    reach_lesson(team.ruth, 5)
    team.kila.send(Server.lessons.move_letter("b", "a"))
    tab = team.kila.open_tab("/lessons")
    expect listed(tab, "Changes")
      == ["The alphabet is rearranged. Today it goes: a ai b d e g h i k l m n ng o p r s t u w y"]
    expect tab.is_visible("0 classes would be left on earlier orders.")
    expect tab.is_visible("No book's earliest lesson would change.")

    adopt_plan(team.kila)
    expect place_of(team.ruth) == (2, 5)
    expect titles(team.ruth.open_tab("/"), "Ready")
      == ["Kukim pis", "Pik i kam", "Mi na papa", "Mama"]
  })
}

test "a disabled teacher's class is counted as left behind, and stays where it was" with test_tabs {
  set_time_limit(2m)
  play(() => {
    team = project_with_books()
    reach_lesson(team.ruth, 5)
    ruth_id = id_of(team.kila, "Ruth")
    team.kila.send(Server.people.set_disabled(ruth_id, true))
    plan_lesson(team.kila, "k", 5)
    expect team.kila.open_tab("/lessons").is_visible("1 class would be left on earlier orders.")

    adopt_plan(team.kila)
    team.kila.send(Server.people.set_disabled(ruth_id, false))
    expect place_of(signed_in("Ruth")) == (1, 5)
  })
}

fn is_checking(tab: BrowserTab) -> Bool {
  tab.is_visible("Checking the books…") and listed(tab, "Books that would move").is_empty()
}

test "no book is shown as moving while a lesson is being inserted or removed" with test_tabs {
  set_time_limit(2m)
  play(() => {
    team = project_with_books()
    plan_lesson(team.kila, "k", 5)
    tab = team.kila.open_tab("/lessons")
    expect listed(tab, "Books that would move") == ["Pik i kam moves from lesson 4 to lesson 5"]

    for (change, count, lesson) in [
      ("Insert a lesson before this", 6, 6),
      ("Remove this empty lesson", 1, 5),
    ] {
      tab.set_network(:late_request(1s))
      tab.click("Change lesson 3")
      tab.click(change)
      expect is_checking(tab)
      wait(5s)
      moving = listed(tab, "Books that would move")
      expect moving.size == count and moving.has("Pik i kam moves from lesson 4 to lesson {lesson}")
    }
  })
}

type PlanChange = add | set_lesson | drag_card | remove | move_letter | adopt | discard

fn begin_change(tab: BrowserTab, change: PlanChange) {
  match change {
    :add => {
      tab.click("Add letters")
      tab.type("Letters", "z")
      tab.click("Add")
    }
    :set_lesson => for button in ["Change the letter w", "Save"] { tab.click(button) }
    :drag_card => tab.drag("Move the letter m", "Change the letter p")
    :remove => for button in ["Change the letter w", "Remove", "Remove it"] { tab.click(button) }
    :move_letter => {
      tab.press_in("Move b in the alphabet", "space")
      for key in ["left", "space"] { tab.press(key) }
    }
    :adopt => for button in ["Adopt as order 2", "Adopt it"] { tab.click(button) }
    :discard => for button in ["Discard", "Discard it"] { tab.click(button) }
  }
}

test "nor while any other change to the plan is being saved" with test_tabs {
  set_time_limit(2m)
  change = each(PlanChange.all)
  play(() => {
    team = project()
    _ = team.published("Pik", "Pik.")
    plan_lesson(team.kila, "k", 5)
    tab = team.kila.open_tab("/lessons")
    expect listed(tab, "Books that would move") == ["Pik moves from lesson 4 to lesson 5"]
    tab.set_network(:late_request(1s))
    begin_change(tab, change)
    expect is_checking(tab)
    wait(5s)
    expect not tab.is_visible("Checking the books…")
  })
}

test "a save doesn't wait for the books to be checked, and the alphabet stays where it is"
    with test_tabs {
  set_time_limit(2m)
  play(() => {
    team = project()
    _ = team.published("Pik", "Pik.")
    team.plan_the_swap()
    tab = team.kila.open_tab("/lessons")
    top_before = alphabet_top(tab)
    tab.set_network(:lost_reply(test_server.every_time), only: "/_calls/plan/effects")
    tab.click("Change the letter k")
    tab.type("Lesson", "6")
    tab.click("Save")
    expect tab.count(css("dialog")) == 0 and tab.is_visible("Checking the books…")
    expect listed(tab, "Books that would move").is_empty() and alphabet_top(tab) == top_before

    tab.set_network(:ok)
    wait(30s)
    expect listed(tab, "Books that would move") == ["Pik moves from lesson 4 to lesson 6"]
  })
}

fn alphabet_top(tab: BrowserTab) -> F64 {
  tab.bounding_box(css(".alphabet")).y - tab.bounding_box(css("#changes")).y
}

test "on a phone, the committee can always see that its changes aren't adopted" with test_tabs {
  set_time_limit(2m)
  play(() => {
    team = project()
    tab = team.kila.open_tab("/")
    tab.resize(360, 640)
    expect tab.count(css(".plan-reminder")) == 0
    team.plan_the_swap()
    for address in ["/", "/review", "/stories", "/lessons?order=1"] {
      tab.visit(address)
      expect tab.is_visible("The committee's changes to the lessons aren't adopted yet.")
    }

    tab.click("See the plan")
    tab.hover("Change the letter w")
    expect tab.bounding_box(css("h1")).y < 0.0
    (bar, status) =
      (tab.bounding_box(css(".shell > header")), tab.bounding_box(css(".plan-status")))
    expect bar.y + bar.height <= status.y < 200.0 and status.x + status.width <= 360.0

    tab.click("Adopt as order 2")
    tab.click("Adopt it")
    tab.click("Library")
    expect tab.count(css(".plan-reminder")) == 0
  })
}
