// Whatever the editor types for an author can be undone and redone, as their own typing can.
import test_tabs { BrowserTab, css }
import server/scenarios
import ./drafts { write, writing_of }
import ./main { play }
import ./sample { project }

with scenarios, test_tabs

test "a key that's pressed by mistake is undone, and the check and what's saved follow" {
  set_time_limit(2m)
  play(() => {
    (maria, typed) = (project().maria, "Mama i kam. Papa i kam.")
    id = write(maria, "Mama", "", target: 6)
    tab = maria.open_tab("/stories/{id}")
    tab.type("Story", typed)
    tab.press("ctrl+a")
    tab.click("Type the letter m")
    expect tab.value("Story") == "m" and tab.is_visible("Earliest lesson: 1")
    tab.press("ctrl+z")
    expect tab.value("Story") == typed and tab.is_visible("Earliest lesson: 4")
    tab.press("ctrl+shift+z")
    expect tab.value("Story") == "m" and tab.is_visible("Earliest lesson: 1")
    tab.press("ctrl+z")
    tab.click("Save")
    tab.reload()
    expect tab.value("Story") == typed and writing_of(maria, id).story.text == typed
  })
}

table Way    | typed: Str {
  letter_key | "p"
  word_key   | "long"
  odd_paste  | "o o"
}

fn enter(tab: BrowserTab, field: Str, way: Way) {
  match way {
    :letter_key => tab.click("Type the letter p")
    :word_key => tab.click("Type the whole word long")
    :odd_paste => tab.paste(field, "o\u{200a}o")
  }
}

// The field's text, and all that follows from it.
fn shown(tab: BrowserTab, field: Str) -> (Text, List<Text>) {
  (
    tab.value(field),
    tab.texts(css(".highlighter > div, .highlighter mark, .verdict, .save-status")),
  )
}

test "each way of entering text is one step to undo and redo, and earlier typing is another" {
  set_time_limit(3m)
  field = each("Title", "Story")
  play(() => {
    maria = project().maria
    tab = maria.open_tab("/")
    for way in Way.all {
      for (selected, kept) in [
        ("shift+end", "Mama singŋ"), ("shift+left", "Mama sing"), ("ctrl+a", ""),
      ] {
        tab.visit("/stories/{write(maria, "Mama", "Mama", target: 6)}")
        tab.press_in(field, "end")
        saved = shown(tab, field)
        tab.paste(field, " singŋ")
        typed = shown(tab, field)
        tab.press(selected)
        enter(tab, field, way)
        entered = shown(tab, field)
        expect entered.0 == kept + way.typed

        for (key, expected) in [
          ("ctrl+z", typed),
          ("ctrl+z", saved),
          ("ctrl+shift+z", typed),
          ("ctrl+shift+z", entered),
        ] {
          tab.press(key)
          expect (way, selected, key, shown(tab, field)) == (way, selected, key, expected)
        }

        tab.click("Save")
        tab.press_in(field, "ctrl+z")
        expect shown(tab, field) == typed
        tab.click("Save")
      }
    }
  })
}
