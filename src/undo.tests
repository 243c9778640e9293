// Whatever the editor types for an author can be undone and redone, as their own typing can.
import test_tabs
import server/scenarios
import ./drafts { write, writing_of }
import ./main { play }
import ./sample { project }

with scenarios, test_tabs

test "a key that's pressed by mistake is undone, and the check and what's saved follow" {
  set_time_limit(2m)
  play(() => {
    (maria, typed) = (project().maria, "Mama i kam. Papa i kam.")
    id = write(maria, "Mama", "", target: 6)
    tab = maria.open_tab("/stories/{id}")
    tab.type("Story", typed)
    tab.press("ctrl+a")
    tab.click("Type the letter m")
    expect tab.value("Story") == "m" and tab.is_visible("Earliest lesson: 1")
    tab.press("ctrl+z")
    expect tab.value("Story") == typed and tab.is_visible("Earliest lesson: 4")
    tab.press("ctrl+shift+z")
    expect tab.value("Story") == "m" and tab.is_visible("Earliest lesson: 1")
    tab.press("ctrl+z")
    tab.click("Save")
    tab.reload()
    expect tab.value("Story") == typed and writing_of(maria, id).story.text == typed
  })
}
