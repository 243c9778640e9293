import server/scenarios { TestClient, anonymous }
import ./account { signed_in }
import ./main { play }
import ./sample { Project, project }

with scenarios

// Returns the new story's id.
pub fn write(author: TestClient, title: Title, text: Str, target: Lesson = 1) -> Text {
  id = author.send(Server.drafts.start(title, target))
  rewrite(author, id, text)
  id
}

pub fn rewrite(author: TestClient, id: Str, text: Str) {
  _ = author.send(Server.drafts.save(id, new_text(author, id, text)))
}

pub fn new_text(author: TestClient, id: Str, text: Str) -> Edit<Writing> {
  saved = writing_of(author, id)
  Edit.of(saved, Writing { ..saved, story: Story { ..saved.story, text } })
}

pub fn writing_of(author: TestClient, id: Str) -> Writing {
  author.send(Server.drafts.one(id)).writing
}

test "a teacher or a visitor can't write" {
  play(() => {
    ruth = project().ruth
    expect ruth.send(Server.drafts.start("Mama", 1)) fails e and e.message.contains("Only authors")
    expect anonymous().send(Server.drafts.start("Mama", 1)) fails e and e.kind is :signed_out
  })
}

test "not even the committee or an admin can read, change or delete a draft" {
  play(() => {
    Project { kila, maria, .. } = project()
    id = write(maria, "Mama", "Mama.")
    for other in [kila, signed_in("admin")] {
      expect other.send(Server.drafts.mine()).is_empty()
      expect other.send(Server.drafts.one(id)) fails e and e.kind is :not_found
      expect other.send(Server.drafts.save(id, new_text(maria, id, "Papa."))) fails e
        and e.kind is :not_found
      expect other.send(Server.drafts.delete(id, Seen.of(writing_of(maria, id)))) fails e
        and e.kind is :not_found
    }
  })
}

test "a screen that's out of date can't overwrite or delete newer writing" {
  play(() => {
    maria = project().maria
    id = write(maria, "Mama", "Mama.")
    (stale_edit, stale) = (new_text(maria, id, "Mi."), Seen.of(writing_of(maria, id)))
    rewrite(maria, id, "Papa.")
    expect maria.send(Server.drafts.save(id, stale_edit)) fails e and e.code == "changed_elsewhere"
    expect maria.send(Server.drafts.delete(id, stale)) fails e and e.code == "changed_elsewhere"
    expect writing_of(maria, id).story.text == "Papa."
  })
}
