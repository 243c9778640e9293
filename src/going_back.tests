// Back and Forward never show a teacher a book that their tab has seen leave the library.
import test_server
import test_tabs { BrowserTab, css }
import server/scenarios { wait }
import ./classes { reach_lesson }
import ./drafts { submit }
import ./lessons { reschedule }
import ./main { play }
import ./review { approve }
import ./sample { project, project_with_books }
import ./shelf { put_book_back, withdraw_book }

with scenarios, test_tabs

const refusal = "That book isn't in the library. It may have been withdrawn."

test "Back doesn't show a book that has been withdrawn, until it's put back" {
  set_time_limit(2m)
  is_down = each(true, false)
  play(() => {
    team = project()
    id = team.published("Kokomo", "Kokomo i kam.\n\nKokomo i kisim popo.")
    tab = team.ruth.open_tab("/?search=kokomo")
    tab.click("Kokomo")
    tab.click("Library")
    withdraw_book(team.kila, id)
    wait(15s)
    expect not tab.screen().contains("for later lessons")

    if is_down {
      tab.set_network(:offline)
    } else {
      tab.set_network(:late_reply(1s), only: "library/open")
    }

    tab.back()
    for _ in 0..20 {
      expect not tab.screen().contains("Kokomo") and not tab.title().contains("Kokomo")
      wait(if is_down { 2s } else { 100ms })
    }

    tab.set_network(:ok)
    wait(15s)
    expect tab.is_visible(refusal)
    put_book_back(team.kila, id)
    tab.forward()
    wait(15s)
    tab.back()
    expect tab.texts(css(".pages li")) == ["Kokomo i kam.", "Kokomo i kisim popo."]
  })
}

test "with the link down, Back opens a book for a member, and for an author once it's good" {
  set_time_limit(2m)
  play(() => {
    team = project_with_books()
    (member, author) =
      (team.kila.open_tab("/?search=kokomo"), team.maria.open_tab("/?search=kokomo"))
    for tab in [member, author] {
      tab.click("Kokomo")
      tab.click("Library")
      tab.set_network(:offline)
      tab.back()
    }

    wait(1m)
    pages: List<Text> = ["Kokomo i kam.", "Kokomo i kisim popo."]
    expect member.texts(css(".pages li")) == pages
    expect author.is_visible("This book can't be opened just now.")
    expect not author.screen().contains("Kokomo")

    author.set_network(:ok)
    wait(15s)
    expect author.texts(css(".pages li")) == pages
  })
}

// ## Every screen that a teacher can have been to

// Each click adds a step to the history, and the last opens the first edition of Kokomo.
const tour: List<Text> = ["Kokomo", "Lessons", "Library", "Mama", "Library", "Kokomo", "Edition 1"]

// With the link down, whatever would have shown for a moment stays. This returns every screen and
// title, back to the start of the history and forward again.
fn walk_offline(tab: BrowserTab, steps: Int) -> List<Text> {
  tab.set_network(:offline)
  var shown = List<Text>()
  for step in 0..2 * steps {
    if step < steps { tab.back() } else { tab.forward() }
    for _ in 0..2 {
      wait(3s)
      shown.push("{tab.title()}\n{tab.screen()}")
    }
  }

  shown
}

test "wherever a tab sees a book leave, no screen in its history shows it" {
  set_time_limit(3m)
  (steps, is_behind) = each((1, false), (2, false), (3, false), (4, false), (4, true), (7, false))
  play(() => {
    team = project()
    id = team.published("Kokomo", "Kokomo i kam.")
    submit(team.maria, id, "Kokomo i go.")
    approve(team.kila, id)
    _ = team.published("Mama", "Mama, mama!")
    reach_lesson(team.ruth, 6)

    // A class on an earlier order gets its shelves from another query, which Back waits for.
    if is_behind { reschedule(team.kila, "a", 2) }
    tab = team.ruth.open_tab("/?search=maria")
    for target in tour[..steps] { tab.click(target) }
    withdraw_book(team.kila, id)
    wait(15s)

    shown = walk_offline(tab, steps)
    expect shown.filter(screen => screen.contains("Kokomo")) == []
    expect is_behind or shown.any(screen => screen.contains("Mama"))
  })
}

test "Back doesn't show a withdrawn edition once a correction has brought its book back" {
  set_time_limit(2m)
  play(() => {
    team = project()
    id = team.published("Kokomo", "Kokomo i kam.")
    tab = team.ruth.open_tab("/books/{id}")
    tab.click("Library")
    withdraw_book(team.kila, id)
    submit(team.maria, id, "Kokomo i go.")
    approve(team.kila, id)
    wait(15s)
    expect walk_offline(tab, 1).filter(screen => screen.contains("i kam")) == []

    tab.set_network(:ok)
    tab.back()
    wait(15s)
    expect tab.texts(css(".pages li")) == ["Kokomo i go."]
  })
}

test "nor does going back from one edition to another" {
  set_time_limit(2m)
  play(() => {
    team = project()
    id = team.published("Kokomo", "Kokomo i kam.")
    submit(team.maria, id, "Kokomo i go.")
    approve(team.kila, id)
    tab = team.ruth.open_tab("/books/{id}?edition=1")
    tab.click("Read the latest")
    tab.click("Library")
    withdraw_book(team.kila, id)
    wait(15s)
    put_book_back(team.kila, id)
    wait(15s)
    tab.back()
    wait(15s)
    expect tab.texts(css(".pages li")) == ["Kokomo i go."]
    expect walk_offline(tab, 1).filter(screen => screen.contains("i kam")) == []
  })
}

test "Back doesn't show a book if only the shelves had heard that it left" {
  set_time_limit(2m)
  play(() => {
    team = project()
    id = team.published("Mama", "Mama, mama!")
    tab = team.ruth.open_tab("/books/{id}")
    tab.set_network(:lost_request(test_server.every_time), only: "holdings")
    tab.click("Lessons")
    withdraw_book(team.kila, id)
    tab.click("Library")
    expect tab.is_visible("0 books up to lesson 1")
    expect walk_offline(tab, 2).filter(screen => screen.contains("Mama")) == []
  })
}

test "a book that's open stays readable when the link drops, even if Back opened it" {
  set_time_limit(2m)
  play(() => {
    team = project()
    tab = team.ruth.open_tab("/books/{team.published("Kokomo", "Kokomo i kam.")}")
    tab.click("Library")
    tab.back()
    wait(15s)
    tab.click("Read together")
    tab.set_network(:offline)
    wait(1m)
    tab.click("Dismiss")
    tab.click("Next page")
    expect tab.texts(css(".big-page")) == ["Kokomo i kam."]
  })
}
