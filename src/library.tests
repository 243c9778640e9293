import calls { Seen }
import server/scenarios { kill, start }
import ./drafts { rewrite, submit, writing_of }
import ./lessons { reschedule, seen_letter }
import ./main { play }
import ./review { approve }
import ./sample { Project, project }

with scenarios

test "a published story keeps its text and order through every later change, and a restart" {
  play(() => {
    team = project()
    Project { kila, maria, ruth } = team
    id = team.published("Singsing", "Mi singsing.")
    approved_order = ruth.send(Server.lessons.order())

    rewrite(maria, id, "Mi go.")
    submit(maria, id, "Mi kam.")
    maria.send(Server.drafts.delete(id, Seen.of(writing_of(maria, id))))
    reschedule(kila, "s", 7)
    kila.send(Server.lessons.remove(seen_letter(kila, "ng")))
    kill()
    start([])

    book = ruth.send(Server.library.open(id, none))
    expect book.story.text == "Mi singsing." and book.order == approved_order
    expect book.lesson == 10 and book.lesson_today == 7
  })
}

test "a correction is a new edition, and the first can still be read" {
  play(() => {
    team = project()
    id = team.published("Mama", "Mama i kam.")
    submit(team.maria, id, "Mama i go.")
    approve(team.kila, id)
    expect team.ruth.send(Server.library.books()).map(book => (book.edition, book.lesson))
      == [(2, 6)]
    first = team.ruth.send(Server.library.open(id, 1))
    expect first.story.text == "Mama i kam." and first.lesson == 4 and first.editions == [1, 2]
    expect team.ruth.send(Server.library.open(id, each(0, 3))) fails e and e.kind is :not_found
  })
}
