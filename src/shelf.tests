import test_tabs { css }
import server/scenarios { TestClient, wait }
import ./drafts { submit }
import ./lessons { reschedule }
import ./main { play }
import ./review { approve }
import ./sample { project }

with scenarios

pub fn seen_version(member: TestClient, id: Str) -> Seen<Version> {
  book = member.send(Server.library.open(id, none))
  Seen.of(Version { id, revision: book.revision, order_number: book.today_number })
}

pub fn withdraw_book(member: TestClient, id: Str) {
  member.send(Server.shelf.withdraw(seen_version(member, id)))
}

pub fn put_book_back(member: TestClient, id: Str) {
  member.send(Server.shelf.put_back(seen_version(member, id)))
}

test "a withdrawn edition stays hidden, even after a corrected one is published" {
  play(() => {
    team = project()
    id = team.published("Mama", "Mama i kam.")
    withdrawing = Server.shelf.withdraw(seen_version(team.kila, id))
    expect team.maria.send(withdrawing) fails e and e.kind is :forbidden
    team.kila.send(withdrawing)
    expect team.ruth.send(Server.library.books()).is_empty()
    expect team.kila.send(Server.library.books()).is_empty()
    expect team.ruth.send(Server.library.vocabulary()).is_empty()
    expect team.ruth.send(Server.library.open(id, none)) fails e and e.kind is :not_found

    submit(team.maria, id, "Mama i go.")
    approve(team.kila, id)
    expect team.ruth.send(Server.library.open(id, none)).editions == [2]
    expect team.ruth.send(Server.library.open(id, 1)) fails e and e.kind is :not_found
    expect team.kila.send(Server.library.open(id, 1)).story.text == "Mama i kam."

    withdraw_book(team.kila, id)
    put_book_back(team.kila, id)
    expect team.ruth.send(Server.library.open(id, none)).editions == [2]
  })
}

test "a late Withdraw doesn't undo a newer Put back" {
  play(() => {
    team = project()
    id = team.published("Mama", "Mama.")
    withdrawing = Server.shelf.withdraw(seen_version(team.kila, id))
    team.kila.send(withdrawing)
    put_book_back(team.kila, id)
    expect team.kila.send(withdrawing) fails e and e.code == "changed_elsewhere"
    expect put_book_back(team.kila, id) fails e and e.message.contains("already")
  })
}

fn reapprove(member: TestClient, id: Str) {
  member.send(Server.shelf.approve_again(seen_version(member, id)))
}

test "only a book in the library that now fits another lesson can be approved again" {
  play(() => {
    team = project()
    id = team.published("Papa", "Papa.")
    expect reapprove(team.kila, id) fails e and e.message.contains("already at the right lesson")
    reschedule(team.kila, "p", none)
    expect reapprove(team.kila, id) fails e and e.message.contains("This story fits no lesson")

    stale = seen_version(team.kila, id)
    reschedule(team.kila, "p", 5)
    expect team.kila.send(Server.shelf.approve_again(stale)) fails e
      and e.code == "changed_elsewhere"
    withdraw_book(team.kila, id)
    expect reapprove(team.kila, id) fails e and e.message.contains("Put this book back")
  })
}

// ## Through the page

test "the committee finds a book that's out of step, and gives it a new edition" with test_tabs {
  play(() => {
    team = project()
    _ = team.published("Pik", "Pik i kam.")
    reschedule(team.kila, "k", 9)
    tab = team.kila.open_tab("/review")
    expect tab.texts(css("tbody :is(td, th)")) == ["Pik", "Maria", "Out of step", "1", "4", "9"]
    tab.click("Pik")
    tab.click("New edition for lesson 9")
    expect tab.is_visible("Lesson 9 · by Maria") and tab.count(css(".notice")) == 0
    tab.click("Edition 1")
    expect tab.is_visible("Lesson 9 (approved for 4) · by Maria")
    expect tab.is_visible("This is an earlier edition.")
  })
}

test "a book that's withdrawn leaves a teacher's screen, and can be put back" with test_tabs {
  play(() => {
    team = project()
    address = "/books/{team.published("Pik", "Pik i kam.")}"
    (tab, teacher) = (team.kila.open_tab(address), team.ruth.open_tab(address))
    expect not teacher.is_visible("Withdraw")
    tab.click("Withdraw")
    tab.click("Withdraw it")
    wait(15s)
    expect teacher.is_visible("That book isn't in the library. It may have been withdrawn.")
    tab.click("Put it back in the library")
    teacher.reload()
    expect teacher.is_visible("Lesson 4 · by Maria")
  })
}

test "the committee and the author both see that a book has been withdrawn" with test_tabs {
  play(() => {
    team = project()
    id = team.published("Pik", "Pik i kam.")
    withdraw_book(team.kila, id)
    expect team.kila.open_tab("/review").texts(css("tbody .badge")) == ["Withdrawn"]
    tab = team.maria.open_tab("/stories")
    expect tab.texts(css(".story-list .badge")) == ["Withdrawn", "Earliest lesson: 4"]
    tab.click("Pik")
    expect tab.is_visible("The committee has withdrawn this book from the library.")
  })
}
