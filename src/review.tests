import server/scenarios { TestClient }
import ./drafts { rewrite, submit, write, writing_of }
import ./main { play }
import ./sample { Project, project }

with scenarios

pub fn seen_proposal(member: TestClient, id: Str) -> Seen<Proposal> {
  Seen.of(member.send(Server.review.proposal(id)) else panic("it isn't waiting"))
}

test "a story can't be sent while it's empty, or has a word that no lesson can read" {
  play(() => {
    maria = project().maria
    id = write(maria, "Mama", "")
    expect submit(maria, id, " … ") fails e and e.message == "Write the story before you send it."
    expect submit(maria, id, "Mi na yu.") fails e and e.message.contains("No lesson can read “yu”")
  })
}

test "the committee sees the copy that was sent, until it's taken back or deleted" {
  play(() => {
    Project { kila, maria, .. } = project()
    id = write(maria, "Mama", "")
    expect kila.send(Server.review.proposal(id)) is none
    submit(maria, id, "Mama.")
    rewrite(maria, id, "Papa.")
    expect seen_proposal(kila, id).value.story.text == "Mama."
    expect kila.send(Server.drafts.take_back(id)) fails e and e.kind is :not_found

    maria.send(Server.drafts.take_back(id))
    expect kila.send(Server.review.waiting()).is_empty()
    submit(maria, id, "Mama.")
    maria.send(Server.drafts.delete(id, Seen.of(writing_of(maria, id))))
    expect kila.send(Server.review.waiting()).is_empty()
  })
}

test "a returned story has the committee's note, until it's sent again" {
  play(() => {
    Project { kila, maria, .. } = project()
    id = write(maria, "Mama", "")
    submit(maria, id, "Mama.")
    returning = Server.review.send_back(seen_proposal(kila, id), "It's too short.")
    expect maria.send(returning) fails e and e.kind is :forbidden
    kila.send(returning)
    expect kila.send(Server.review.waiting()).is_empty()
    expect maria.send(Server.drafts.take_back(id)) fails e
      and e.message.contains("no longer waiting")
    expect maria.send(Server.drafts.one(id)).sent?.note == "It's too short."

    submit(maria, id, "Mama na papa.")
    expect kila.send(Server.review.waiting()).map(story => story.lesson) == [some(2)]
  })
}
