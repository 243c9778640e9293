// For scenes in which several people act at the same moment.
import sim
import tasks
import server/scenarios { Call, Reply }

// Sends the calls at once, and returns their replies in the order that the calls were listed.
//
// A simulation tries only a few orders of a whole server's tasks. So keep the scene short, and this
// plays it with the calls begun in every order, both together and just apart.
pub fn race(calls: [Call]) -> List<Reply> {
  var waiting = List.filled_by(calls.size, i => i), turns = List<Int>()
  while not waiting.is_empty() { turns.push(waiting.remove(each(0..waiting.size))) }

  gap = each(0ms, 1ms)
  replies = simulate(only: [], () => tasks.map_index(calls.size, turn => {
    sim.sleep(gap * turn)
    calls[turns[turn]].send()
  }))

  List.filled_by(calls.size, i => replies[turns.find(i) else panic("each call has a turn")])
}
