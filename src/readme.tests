// Follows the example in README.md, so change the two together.
import test_tabs { css, open_tab }
import server/scenarios
import ./account { sign_in_by_form }
import ./lists { listed, titles }
import ./main { play }

test "README's example gets a book from an empty server to a class's shelf"
    with scenarios, test_tabs {
  set_time_limit(2m)
  play(() => {
    tab = open_tab("/")
    sign_in_by_form(tab, "admin", "a-password")
    expect tab.has_text(css("main"), "There are no books yet.")

    tab.click("Lessons")
    for (letters, lesson) in [("a i m s", "1"), ("n g o", "2"), ("ng", "3")] {
      tab.click("Add letters")
      tab.type("Letters", letters)
      tab.type("Lesson", lesson)
      tab.click("Add")
    }

    tab.click("Adopt as order 1")
    tab.click("Adopt it")
    expect tab.has_text(css("main"), "Today's order is order 1.")

    tab.click("My stories")
    tab.click("New story")
    tab.type("For lesson", "2")
    tab.type("Title", "Singsing")
    tab.click("Start writing")
    tab.type("Story", "Mama i go singsing.")
    expect tab.texts(css(".highlighter mark")) == ["ng", "ng", "ng", "ng"]
    expect tab.is_visible("Earliest lesson: 3") and tab.is_visible("ng comes in lesson 3")

    for button in ["Send to committee", "Review (1)", "Singsing", "Publish for lesson 3"] {
      tab.click(button)
    }

    tab.click("Library")
    tab.click("Begin at lesson 1")
    tab.click("Next lesson")
    expect listed(tab, "New in this lesson") == ["n", "g", "o"]
    expect tab.is_visible("0 books up to lesson 2") and tab.is_visible("1 book for later lessons")

    tab.click("Next lesson")
    expect tab.is_visible("1 book up to lesson 3") and titles(tab, "Ready") == ["Singsing"]
    tab.click("Singsing")
    expect tab.is_visible("Read together") and tab.is_visible("Print")
  })
}
