import test_tabs { css }
import unicode
import server/scenarios { TestClient, anonymous, wait }
import ../share/order { sketch }
import ./account { signed_in }
import ./lessons { reschedule, teach }
import ./lists { listed }
import ./main { play }
import ./people { invited }
import ./review { approve, return_story, seen_proposal }
import ./sample { Project, project, project_with_books }
import ./shelf { withdraw_book }
import ./library

with scenarios

// Returns the new story's id.
pub fn write(author: TestClient, title: Title, text: Str, target: Lesson = 1) -> Text {
  id = author.send(Server.drafts.start(target, title))
  rewrite(author, id, text)
  id
}

pub fn rewrite(author: TestClient, id: Str, text: Str) {
  _ = author.send(Server.drafts.save(id, new_text(author, id, text)))
}

pub fn submit(author: TestClient, id: Str, text: Str) {
  shown = author.send(Server.drafts.one(id)).sent
  _ = author.send(Server.drafts.send(id, new_text(author, id, text), shown))
}

pub fn new_text(author: TestClient, id: Str, text: Str) -> Edit<Writing> {
  saved = writing_of(author, id)
  Edit.of(saved, Writing { ..saved, story: Story { ..saved.story, text } })
}

pub fn writing_of(author: TestClient, id: Str) -> Writing {
  author.send(Server.drafts.one(id)).writing
}

pub fn seen_story(author: TestClient, id: Str) -> Seen<OwnStory> {
  Seen.of(author.send(Server.drafts.one(id)))
}

pub fn seen_sent(author: TestClient, id: Str) -> Seen<Sent> {
  Seen.of(author.send(Server.drafts.one(id)).sent else panic("it hasn't been sent"))
}

test "a teacher or a visitor can't write" {
  play(() => {
    ruth = project().ruth
    expect ruth.send(Server.drafts.start(1, "Mama")) fails e and e.message.contains("Only authors")
    expect anonymous().send(Server.drafts.start(1, "Mama")) fails e and e.kind is :signed_out
  })
}

test "not even the committee or an admin can read, change or delete a draft" {
  play(() => {
    Project { kila, maria, .. } = project()
    id = write(maria, "Mama", "Mama.")
    for other in [kila, signed_in("admin")] {
      expect other.send(Server.drafts.mine()).is_empty()
      expect other.send(Server.drafts.one(id)) fails e and e.kind is :not_found
      expect other.send(Server.drafts.save(id, new_text(maria, id, "Papa."))) fails e
        and e.kind is :not_found
      expect other.send(Server.drafts.delete(id, seen_story(maria, id))) fails e
        and e.kind is :not_found
    }
  })
}

test "a screen that's out of date can't overwrite or delete newer writing" {
  play(() => {
    maria = project().maria
    id = write(maria, "Mama", "Mama.")
    (stale_edit, stale) = (new_text(maria, id, "Mi."), seen_story(maria, id))
    rewrite(maria, id, "Papa.")
    expect maria.send(Server.drafts.save(id, stale_edit)) fails e and e.code == "changed_elsewhere"
    expect maria.send(Server.drafts.delete(id, stale)) fails e and e.code == "changed_elsewhere"
    expect writing_of(maria, id).story.text == "Papa."
  })
}

test "an author who is made a teacher loses their drafts until they're an author again" {
  play(() => {
    (admin, (maria, maria_id)) = (signed_in("admin"), invited("maria", :author))
    id = write(maria, "Mama", "Mama.")
    saving = Server.drafts.save(id, new_text(maria, id, "Papa."))
    admin.send(Server.people.set_role(maria_id, :teacher))
    expect maria.send(saving) fails e and e.kind is :forbidden
    admin.send(Server.people.set_role(maria_id, :author))
    expect writing_of(maria, id).story.text == "Mama."
  })
}

fn refusal_to_send(story: Story, order: Order) -> Text? {
  check_is_ready(story, order) catch e { return e.message }
  none
}

// All that the server decides from a story's text.
fn verdict_on(text: Str, order: Order) -> (Text?, Lesson?, Int) {
  story = Story { title: "a", text }
  (refusal_to_send(story, order), story.earliest_lesson(order), story.pages().size)
}

test "no character that the check ignores changes what's decided about a story" {
  order = sketch("a:1 n:2 g:3 ng:4", words: "ngan:2")
  for code in 0..0x20000 {
    c = Char.of(code) else continue
    if not unicode.is_default_ignorable(c) { continue }
    if Story { title: "a{c}" }.earliest_lesson(order) is none { continue }  // It turns text round.

    // It goes wherever there's a star.
    for text in ["*n*g*a*", "n*gan* *", "a\n*\na", "*\n\na\n\n * \n\na\n\n*", "*"] {
      expect verdict_on(text.replace("*", "{c}"), order) == verdict_on(text.replace("*", ""), order)
    }

    // A book can't have a blank title, and so it can't have only this.
    if Title.of(" {c}") is some(title) {
      expect refusal_to_send(Story { title, text: "a" }, order) is not none
    }
  }
}

test "having seen one note doesn't let a screen clear the next" {
  play(() => {
    team = project()
    Project { kila, maria, .. } = team
    id = team.sent("Pik", "Pik.")
    return_story(kila, id, "Say more.")
    first = seen_sent(maria, id).value
    wait(1m)
    submit(maria, id, "Pik.")
    return_story(kila, id, each("Say more.", "Say where."))
    expect maria.send(Server.drafts.send(id, new_text(maria, id, "Pik i go."), first)) fails e
      and e.message.contains("left a note")
    expect maria.send(Server.drafts.drop_returned(id, Seen.of(first))) fails e
      and e.code == "changed_elsewhere"
  })
}

// ## Through the page

test "untaught letters are highlighted as they're typed, and each is explained" with test_tabs {
  play(() => {
    maria = project().maria
    tab = maria.open_tab("/stories/{write(maria, "Dok", "", target: 6)}")
    tab.type("Story", "Mi go long singsing bilong mi. Singsing!")
    expect tab.texts(css(".highlighter mark")) == ["D", "ng", "ng", "b", "l", "ng", "ng", "ng"]
    expect tab.is_visible("Earliest lesson: 10")
    expect tab.is_visible("By lesson 6, children can read 4 of 8 words.")
    expect tab.texts(css(".hard-words small")) == [
      "d comes in lesson 8",
      "ng comes in lesson 10",
      "b comes in lesson 9 · l comes in lesson 7 · ng comes in lesson 10 · the whole word comes in lesson 7",
    ]

    tab.type("Writing for lesson", "9")
    expect tab.count(css(".highlighter mark")) == 4 and not tab.is_visible(css(".verdict.fits"))
    tab.click("Next lesson")
    expect tab.count(css("mark")) == 0 and tab.is_visible(css(".verdict.fits"))

    tab.type("Story", "Yu fon.")
    expect tab.is_visible("This fits no lesson yet")
    expect tab.texts(css(".hard-words small")) == ["y has no lesson yet", "f isn't in the alphabet"]
  })
}

test "punctuation inside a word is highlighted, and stops the story being sent" with test_tabs {
  set_time_limit(2m)
  play(() => {
    (admin, (maria, _)) = (signed_in("admin"), invited("maria", :author))
    teach(admin, "a:1 m:1 n:1 a\u{a789}:8")
    tab = maria.open_tab("/stories/{write(maria, "Mama", "")}")
    tab.type("Story", "na\u{a789}n")
    expect tab.is_visible("Earliest lesson: 8")

    for (text, marks) in [
      ("na:n", ":"), ("ma''a", "''"), ("mama,mama", ","), ("mama...mama", "..."),
    ] {
      tab.type("Story", text)
      expect tab.is_visible("This fits no lesson yet")
      expect tab.texts(css(".highlighter mark")).join("") == marks
      expect tab.texts(css(".hard-words small"))
        == ["{marks.first_bytes(1)} isn't in the alphabet · a space may be missing"]
      tab.click("Send to committee")
      expect tab.has_text(css("form"), "“{text}” fits no lesson yet. A space may be missing.")
      expect admin.send(Server.review.waiting()).is_empty()
    }

    for text in ["mama-mama", "mama, mama", "“Mama!”—“Mama.”", "na: mama"] {
      tab.type("Story", text)
      expect tab.is_visible("Earliest lesson: 1") and tab.count(css("mark")) == 0
    }

    teach(admin, "a::6")
    wait(15s)
    tab.type("Story", "na:n")
    expect tab.is_visible("Earliest lesson: 6")
  })
}

// The proofs are about the order in which letters were typed, and only a browser knows the one in
// which they're drawn. Some of these controls need another before or between the letters.
test "a story that fits a lesson is drawn in the order that it was checked in" with test_tabs {
  set_time_limit(3m)
  controls = List.filled_by(0x2100, code => Char.of(code)).filter_map(c => c).filter(sets_direction)
  expect controls.size == 12
  play(() => {
    maria = project().maria
    tab = maria.open_tab("/stories/{write(maria, "Mama", "")}")
    for control in controls {
      for mark in ["", "\u{200f}"] {
        tab.paste("Story", "{control}{mark}g{mark}n")
        if not tab.is_visible("This fits no lesson yet") {
          expect tab.is_visible("Earliest lesson: 6")
          drawn = tab.bounding_boxes(css(".highlighter mark"))
          expect drawn.size == 2 and drawn[0].x < drawn[1].x
        }

        tab.type("Story", "")
      }
    }
  })
}

fn sets_direction(c: Char) -> Bool {
  ranges = unicode.property_ranges("Bidi_Control") else panic("Unicode has this property")
  ranges.chunks(2).any(range => range[0] <= Int(c) <= range[1])
}

test "an open draft is checked again when the committee changes a lesson" with test_tabs {
  play(() => {
    Project { kila, maria, .. } = project()
    tab = maria.open_tab("/stories/{write(maria, "Mama", "", target: 2)}")
    tab.type("Story", "Papa.")
    expect tab.is_visible("Earliest lesson: 2")
    reschedule(kila, "p", 5)
    wait(15s)
    expect tab.is_visible("Earliest lesson: 5") and tab.value("Story") == "Papa."
  })
}

test "typing outlasts a reload, and is saved though the reply is lost" with test_tabs {
  play(() => {
    maria = project().maria
    id = write(maria, "Mama", "")
    tab = maria.open_tab("/stories/{id}")
    tab.type("Story", "Mama na papa.")
    tab.reload()
    expect tab.value("Story") == "Mama na papa." and tab.is_visible("Not saved yet")
    tab.set_network(:lost_reply(1))
    tab.click("Save")
    wait(45s)
    expect tab.is_visible("Saved") and writing_of(maria, id).story.text == "Mama na papa."
  })
}

test "an author starts a story, finds it in their list, and deletes it" with test_tabs {
  play(() => {
    maria = project().maria
    _ = write(maria, "Yu", "Yu.")
    tab = maria.open_tab("/stories")
    tab.click("New story")
    tab.type("For lesson", "3")
    tab.type("Title", "Pik")
    tab.click("Start writing")
    tab.type("Story", "Pik na pis.")
    tab.click("fish")
    tab.click("Save")
    tab.click("My stories")
    expect tab.texts(css(".story-list a")) == ["Pik", "Yu"]
    expect tab.texts(css(".story-list .badge"))
      == ["Draft", "Earliest lesson: 5", "Draft", "Fits no lesson"]
    writing = maria.send(Server.drafts.mine())[0].writing
    expect writing.target == 3 and writing.story.picture is :fish

    tab.click("Pik")
    tab.click("Delete this story")
    tab.click("Delete")
    expect tab.texts(css(".story-list a")) == ["Yu"]
  })
}

test "a title that looks like markup is shown just as it was typed" with test_tabs {
  set_time_limit(2m)
  play(() => {
    (team, title) = (project_with_books(), "<b>Mama</b>")
    _ = write(team.maria, title, "Mama.")
    tab = team.maria.open_tab("/stories")
    expect tab.texts(css(".story-list a"))[0] == title
    tab.click("Lessons")
    tab.click("1 story for no lesson")
    expect listed(tab, "Stories for no lesson", part: "a") == [title]
    tab.click(title)
    expect tab.title() == title
    tab.click("Delete this story")
    expect tab.is_visible("Delete “<b>Mama</b>”?")
  })
}

test "an author is warned before deleting a story that has just been published" with test_tabs {
  play(() => {
    team = project()
    id = team.sent("Pik", "Pik i kam.")
    tab = team.maria.open_tab("/stories/{id}")
    tab.click("Delete this story")
    approve(team.kila, id)
    wait(15s)
    tab.click("Delete")
    expect team.maria.send(Server.drafts.mine()).size == 1
    tab.click("Delete this story")
    expect tab.has_text(css("dialog"), "you won't be able to correct it")
    tab.click("Delete")
    expect team.maria.send(Server.drafts.mine()).is_empty()
  })
}

test "the keys offer what's been taught, and type it at the caret" with test_tabs {
  play(() => {
    maria = project().maria
    tab = maria.open_tab("/stories/{write(maria, "Mam", "", target: 2)}")
    expect tab.texts(css(".keys button")) == ["a", "i", "m", "p", "na"]
    tab.type("Story", "ŋä.")
    tab.press_in("Story", "left")
    tab.click("Type the letter p")
    tab.click("Type the letter i")
    expect tab.value("Story") == "ŋäpi."
    tab.press_in("Title", "end")
    tab.click("Type the letter a")
    expect tab.value("Title") == "Mama"
  })
}

test "an author sends what they've typed, and follows it until it's published" with test_tabs {
  play(() => {
    Project { kila, maria, .. } = project()
    id = write(maria, "Mama", "")
    tab = maria.open_tab("/stories/{id}")
    tab.type("Story", "Yu kam.")
    tab.click("Send to committee")
    expect tab.has_text(css("form"), "“Yu” fits no lesson yet.")
    tab.type("Story", "Mi kam.")
    tab.click("Save")
    expect kila.send(Server.review.waiting()).is_empty()
    tab.click("Send to committee")
    expect tab.is_disabled("Send to committee")
    tab.click("Take it back")
    expect kila.send(Server.review.waiting()).is_empty()

    tab.click("Send to committee")
    expect not tab.has_text(css(".notice"), "They won't see your changes")
    tab.type("Story", "Mi go.")
    expect tab.has_text(css(".notice"), "They won't see your changes")
    return_story(kila, id, "Say where.")
    wait(15s)
    expect tab.texts(css(".notice p")) == ["The committee returned this story. Say where."]

    tab.click("Send to committee")
    tab.click("My stories")
    expect tab.texts(css(".story-list .badge")) == ["With the committee", "Earliest lesson: 6"]
    approve(kila, id)
    wait(15s)
    expect tab.texts(css(".story-list .badge")) == ["Published", "Earliest lesson: 6"]
    rewrite(maria, id, "Mi ran.")
    wait(15s)
    expect tab.texts(css(".story-list .badge"))
      == ["Published", "Changes not sent", "Earliest lesson: 8"]
  })
}

test "a send is stopped once if it would clear a note that hasn't been shown" with test_tabs {
  play(() => {
    team = project()
    id = team.sent("Pik", "Pik i kam.")
    tab = team.maria.open_tab("/stories/{id}")
    tab.type("Story", "Pik i go.")
    tab.set_network(:offline)
    return_story(team.kila, id, "Say more")
    expect tab.is_visible("Take it back")

    tab.click("Send to committee")
    tab.set_network(:ok)
    wait(15s)
    expect team.kila.send(Server.review.waiting()).is_empty()
    expect tab.texts(css(".notice p")) == ["The committee returned this story. Say more"]
    expect tab.has_text(css("form"), "This wasn't sent, because the committee has left a note.")
    expect tab.value("Story") == "Pik i go."

    tab.click("Send to committee")
    expect seen_proposal(team.kila, id).value.story.text == "Pik i go."
  })
}

// Returns the id of a book whose correction has been returned.
fn returned_correction(team: Project) -> Text {
  id = team.published("Pik", "Pik i kam.")
  submit(team.maria, id, "Pik i go.")
  return_story(team.kila, id, "Say more.")
  id
}

test "an author who keeps the published text drops the returned copy" with test_tabs {
  play(() => {
    team = project()
    id = returned_correction(team)
    book = team.ruth.send(Server.library.open(id, none))
    tab = team.maria.open_tab("/stories/{id}")
    tab.type("Story", "Pik i kam.")
    tab.click("Save")
    tab.click("Drop the returned copy")
    expect not tab.has_text(css("main"), "Say more.") and tab.value("Story") == "Pik i kam."
    tab.click("My stories")
    expect tab.texts(css(".story-list .badge")) == ["Published", "Earliest lesson: 4"]
    expect team.ruth.send(Server.library.open(id, none)) == book
  })
}

test "an old screen can't drop a correction that has been sent since" with test_tabs {
  play(() => {
    team = project()
    id = returned_correction(team)
    tab = team.maria.open_tab("/stories/{id}")
    tab.set_network(:offline)
    submit(team.maria, id, "Pik na mama.")
    tab.click("Drop the returned copy")
    tab.set_network(:ok)
    wait(15s)
    expect tab.has_text(css("body"), "This story no longer has a returned copy.")
    expect seen_proposal(team.kila, id).value.story.text == "Pik na mama."
  })
}

type BookState = unpublished | published | withdrawn

test "whatever has become of a copy, its author can clear it and nothing else" with test_tabs {
  set_time_limit(3m)
  play(() => {
    team = project()
    Project { kila, maria, .. } = team
    tab = maria.open_tab("/")
    for book in BookState.all {
      for is_returned in [false, true] {
        id = team.sent("Pik", "Pik i kam.")
        if book is not :unpublished { approve(kila, id) }
        if book is :withdrawn { withdraw_book(kila, id) }
        submit(maria, id, "Pik i go.")
        if is_returned { return_story(kila, id, "Say more.") }

        rewrite(maria, id, "Pik na mama.")
        before = seen_story(maria, id).value

        tab.visit("/stories/{id}")
        tab.type("Story", "Not saved.")
        expect (book, is_returned, tab.count(css(".notice button"))) == (book, is_returned, 1)
        tab.click(css(".notice button"))
        expect seen_story(maria, id).value == OwnStory { ..before, sent: none }
        expect tab.value("Story") == "Not saved."
      }
    }
  })
}

test "an author is shown which lessons need a book, and words to write one with" with test_tabs {
  play(() => {
    team = project_with_books()
    _ = team.sent("Man", "Man.")
    tab = team.maria.open_tab("/stories")
    expect tab.texts(css(".notice button")) == ["3", "7", "9", "11", "12"]
    tab.click("Write for lesson 3")
    tab.type("Title", "Nana")
    tab.click("Start writing")
    expect tab.texts(css(".word-bank li")) == ["i", "mi", "na", "papa", "mama"]
    tab.click("Next lesson")
    expect tab.texts(css(".word-bank .new")) == ["kam", "pik"]
  })
}

test "an edit from another device isn't overwritten until the author says so" with test_tabs {
  play(() => {
    maria = project().maria
    id = write(maria, "Mama", "Mama.")
    tab = maria.open_tab("/stories/{id}")
    tab.type("Story", "Mi.")
    rewrite(maria, id, "Papa.")
    tab.click("Save")
    expect writing_of(maria, id).story.text == "Papa."
    tab.click("Keep mine")
    tab.click("Save")
    expect writing_of(maria, id).story.text == "Mi."
  })
}

test "on a phone, typing in a saved story leaves the buttons and the text still" with test_tabs {
  play(() => {
    maria = project().maria
    tab = maria.open_tab("/stories/{write(maria, "Mama", "Mama.")}")
    tab.resize(390, 800)
    (button, text) = (tab.bounding_box("Delete this story"), tab.bounding_box("Story"))
    tab.press_in("Story", "a")
    expect tab.is_visible("Not saved yet")
    expect tab.bounding_box("Story") == text and tab.bounding_box("Delete this story") == button
    expect button.y == tab.bounding_box("Save").y
  })
}

test "at any width and any stage of a story, typing doesn't move its text" with test_tabs {
  set_time_limit(5m)
  play(() => {
    team = project()
    stages = [
      write(team.maria, "Pik", "Pik i kam."),
      team.sent("Pik", "Pik i kam."),
      team.published("Pik", "Pik i kam."),
      returned_correction(team),
    ]

    tab = team.maria.open_tab("/")
    for stage, id in stages {
      tab.visit("/stories/{id}")
      for width in [1280, 720, 640, 480, 390, 360, 320] {
        tab.resize(width, 1200)
        top = tab.bounding_box("Story").y
        tab.press_in("Story", "a")
        expect tab.is_visible("Not saved yet")
        expect (stage, width, tab.bounding_box("Story").y) == (stage, width, top)
        tab.press("backspace")
        expect tab.is_visible("Saved")
      }
    }
  })
}

test "the longest story is highlighted to its end, and a longer one is refused" with test_tabs {
  set_time_limit(2m)
  play(() => {
    maria = project().maria
    tab = maria.open_tab("/stories/{write(maria, "Mama", "", target: 6)}")
    tab.resize(390, 800)
    tab.paste("Story", "Mama i go singsing. ".repeat(250))
    expect tab.count(css(".highlighter mark")) == 500
    expect tab.bounding_box(css(".story-text > div")) == tab.bounding_box("Story")
    tab.click("Save")
    expect tab.is_visible("Saved")
    tab.press_in("Story", "a")
    tab.click("Save")
    expect tab.is_visible("Keep this to 5,000 characters.")
  })
}
