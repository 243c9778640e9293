import tasks
import server/scenarios { TestClient }
import ./account { signed_in }
import ./drafts { rewrite, submit, write, writing_of }
import ./lessons { reschedule }
import ./library
import ./main { play }
import ./sample { Project, project }

with scenarios

pub fn seen_proposal(member: TestClient, id: Str) -> Seen<Proposal> {
  Seen.of(member.send(Server.review.proposal(id)) else panic("it isn't waiting"))
}

pub fn approve(member: TestClient, id: Str) {
  member.send(Server.review.publish(seen_proposal(member, id)))
}

test "a story can't be sent while it's empty, or has a word that no lesson can read" {
  play(() => {
    maria = project().maria
    id = write(maria, "Mama", "")
    expect submit(maria, id, " … ") fails e and e.message == "Write the story before you send it."
    expect submit(maria, id, "Mi na yu.") fails e and e.message.contains("No lesson can read “yu”")
  })
}

test "the committee sees the copy that was sent, until it's taken back or deleted" {
  play(() => {
    Project { kila, maria, .. } = project()
    id = write(maria, "Mama", "")
    expect kila.send(Server.review.proposal(id)) is none
    submit(maria, id, "Mama.")
    rewrite(maria, id, "Papa.")
    expect seen_proposal(kila, id).value.story.text == "Mama."
    expect kila.send(Server.drafts.take_back(id)) fails e and e.kind is :not_found

    maria.send(Server.drafts.take_back(id))
    expect kila.send(Server.review.waiting()).is_empty()
    submit(maria, id, "Mama.")
    maria.send(Server.drafts.delete(id, Seen.of(writing_of(maria, id))))
    expect kila.send(Server.review.waiting()).is_empty()
  })
}

test "a returned story has the committee's note, until it's sent again" {
  play(() => {
    Project { kila, maria, .. } = project()
    id = write(maria, "Mama", "")
    submit(maria, id, "Mama.")
    returning = Server.review.send_back(seen_proposal(kila, id), "It's too short.")
    expect maria.send(returning) fails e and e.kind is :forbidden
    kila.send(returning)
    expect kila.send(Server.review.waiting()).is_empty()
    expect maria.send(Server.drafts.take_back(id)) fails e
      and e.message.contains("no longer waiting")
    expect maria.send(Server.drafts.one(id)).sent?.note == "It's too short."

    submit(maria, id, "Mama na papa.")
    expect kila.send(Server.review.waiting()).map(story => story.lesson) == [some(2)]
  })
}

test "nothing is published if the text or the order has changed since it was read" {
  play(() => {
    Project { kila, maria, ruth } = project()
    id = write(maria, "Mama", "")
    submit(maria, id, "Mama.")
    before_rewrite = seen_proposal(kila, id)
    submit(maria, id, "Papa.")
    expect kila.send(Server.review.publish(before_rewrite)) fails e
      and e.code == "changed_elsewhere"

    before_reschedule = seen_proposal(kila, id)
    reschedule(kila, "p", 9)
    expect kila.send(Server.review.publish(before_reschedule)) fails e
      and e.code == "changed_elsewhere"

    reschedule(kila, "p", none)
    expect approve(kila, id) fails e and e.message.contains("No lesson can read")
    expect ruth.send(Server.library.books()).is_empty()
  })
}

test "of two approvals and a taking back at the same moment, just one succeeds" {
  play(() => {
    (Project { kila, maria, ruth }, admin) = (project(), signed_in("admin"))
    id = write(maria, "Mama", "")
    submit(maria, id, "Mama.")
    publishing = Server.review.publish(seen_proposal(kila, id))
    simulate(only: [], () => {
      replies = tasks.map_index(3, i => match i {
        0 => kila.post_call(publishing)
        1 => admin.post_call(publishing)
        else => maria.post_call(Server.drafts.take_back(id))
      })

      expect replies.count(reply => reply.status() == 200) == 1
      editions = ruth.send(Server.library.books()).sum(book => book.edition)
      expect editions == (if replies[2].status() == 200 { 0 } else { 1 })
    })
  })
}

test "a story is published once, even if the server crashes or its disk fails" {
  set_time_limit(5m)
  play(() => {
    Project { kila, maria, ruth } = project()
    id = write(maria, "Mama", "")
    submit(maria, id, "Mama.")
    publishing = Server.review.publish(seen_proposal(kila, id))
    same_call = kila.with_header("idempotency-key", "publish")
    _ = simulate(() => same_call.post_call(publishing))
    same_call.send(publishing)
    expect ruth.send(Server.library.books()).map(book => book.edition) == [1]
    expect kila.send(Server.review.waiting()).is_empty()
  })
}
