// Back and Forward never show a teacher a book that their tab has seen leave the library.
import test_tabs { css }
import server/scenarios { wait }
import ./main { play }
import ./sample { project }
import ./shelf { seen_version }

with scenarios, test_tabs

const refusal = "That book isn't in the library. It may have been withdrawn."

test "Back doesn't show a book that has been withdrawn, until it's put back" {
  set_time_limit(2m)
  is_down = each(true, false)
  play(() => {
    team = project()
    id = team.published("Kokomo", "Kokomo i kam.\n\nKokomo i kisim popo.")
    tab = team.ruth.open_tab("/?search=kokomo")
    tab.click("Kokomo")
    tab.click("Library")
    team.kila.send(Server.shelf.withdraw(seen_version(team.kila, id)))
    wait(15s)
    expect not tab.screen().contains("for later lessons")

    if is_down {
      tab.set_network(:offline)
    } else {
      tab.set_network(:late_reply(1s), only: "library/open")
    }

    tab.back()
    for _ in 0..20 {
      expect not tab.screen().contains("Kokomo") and not tab.title().contains("Kokomo")
      wait(if is_down { 2s } else { 100ms })
    }

    tab.set_network(:ok)
    wait(15s)
    expect tab.is_visible(refusal)
    team.kila.send(Server.shelf.put_back(seen_version(team.kila, id)))
    tab.forward()
    wait(15s)
    tab.back()
    expect tab.texts(css(".pages li")) == ["Kokomo i kam.", "Kokomo i kisim popo."]
  })
}
