import test_tabs { css }
import server/scenarios { anonymous, day, move_clock }
import ../share/order { sketch }
import ./account { joined, signed_in }
import ./classes { reach_lesson }
import ./lessons { plan_lesson, reschedule, teach }
import ./lists { cards_in }
import ./main { play }
import ./plan { adopt_plan }
import ./sample { project }

with scenarios

test "anyone who has signed in reads each order as it was adopted, and no other" {
  play(() => {
    (admin, ruth) = (signed_in("admin"), joined("ruth"))
    expect ruth.send(Server.orders.open(none)) is none
    teach(admin, "a:1 m:2")
    reschedule(admin, "m", 3)
    plan_lesson(admin, "m", 4)
    expect ruth.send(Server.orders.open(1))?.order == sketch("a:1 m:2")
    expect ruth.send(Server.orders.open(2))?.order == sketch("a:1 m:3")
    for number in [-1, 0, 3] {
      expect ruth.send(Server.orders.open(number)) fails e and e.kind is :not_found
    }

    expect anonymous().send(Server.orders.open(1)) fails e and e.kind is :signed_out
  })
}

// ## Through the page

test "Lessons opens on a teacher's own order, an author's on today's, and a member's on the plan"
    with test_tabs {
  set_time_limit(2m)
  play(() => {
    team = project()
    for person in [team.ruth, team.maria] { reach_lesson(person, 4) }
    move_clock(day * 2)
    team.plan_the_swap()
    adopt_plan(team.kila)
    plan_lesson(team.kila, "y", 4)

    tab = team.ruth.open_tab("/lessons")
    expect tab.is_visible("Teaching order 1") and cards_in(tab, 4) == ["k"]
    expect tab.is_visible("Adopted on Mar 1, 2027. Today's order is order 2.")
    expect tab.texts(css("option")) == ["Order 2 (today's)", "Order 1 (your class's)"]
    expect tab.value("Order shown") == "1"
    tab.click("Library")
    tab.click("Read order 2")
    expect tab.is_visible("Adopted on Mar 3, 2027.") and cards_in(tab, 4) == ["s", "u"]

    expect cards_in(team.maria.open_tab("/lessons"), 4) == ["s", "u"]

    office = team.kila.open_tab("/lessons")
    expect cards_in(office, 4) == ["s", "u", "y"]
    office.type("Order shown", "Order 1")
    expect cards_in(office, 4) == ["k"] and not office.is_visible("Add letters")
    office.type("Order shown", "The plan")
    expect cards_in(office, 4) == ["s", "u", "y"]
  })
}
