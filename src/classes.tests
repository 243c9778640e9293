import test_tabs
import server/scenarios { kill, start }
import ./account { joined, signed_in }
import ./lessons { teach }
import ./main { play }

test "each teacher's lesson is remembered, even through a restart" with scenarios, test_tabs {
  play(() => {
    (ruth, peter) = (joined("ruth"), joined("peter"))
    teach(signed_in("admin"), "a:1 m:2")
    ruth.open_tab("/").click("Next lesson")
    kill()
    start([])
    expect ruth.send(Server.classes.lesson_reached()) == 2
    expect peter.send(Server.classes.lesson_reached()) == 1
  })
}
