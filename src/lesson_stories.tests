import calls { Edit }
import server/scenarios { TestClient, anonymous }
import ./account { signed_in }
import ./drafts { Writing, rewrite, submit, write, writing_of }
import ./lessons { plan_items, seen_letter, teach }
import ./main { play }
import ./people { invited }
import ./plan { adopt_plan }
import ./review { seen_proposal }
import ./sample { project }
import ./shelf { seen_version }

with scenarios

fn described(placement: Placement) -> List<Text> {
  placement.stories.map(it => "{it.title} by {it.author}, {it.stage.name}, {it.earliest else 0}")
}

fn told(person: TestClient, order_number: Int = 1) -> List<Text> {
  described(person.send(Server.lesson_stories.in_order(order_number)))
}

test "each person is told only of the stories that they may see" {
  play(() => {
    (team, (bo, bo_id)) = (project(), invited("Bo", :author))
    _ = (team.published("Mama", "Mama."), team.sent("Papa", "Papa."))
    _ = (write(team.maria, "Nana", "Nana."), write(team.kila, "Kam", "Kam."))
    submit(bo, write(bo, "Susu", ""), "Susu.")
    _ = write(bo, "Pis", "Pis.")

    (mama, papa, susu) =
      ("Mama by Maria, in_library, 1", "Papa by Maria, waiting, 2", "Susu by Bo, waiting, 5")
    expect told(team.ruth) == [mama]
    expect told(team.maria) == [mama, papa, "Nana by Maria, draft, 3"]
    expect told(bo) == [mama, susu, "Pis by Bo, draft, 5"]
    expect told(team.kila) == [mama, papa, susu, "Kam by Kila, draft, 4"]
    expect described(team.kila.send(Server.lesson_stories.in_plan())) == told(team.kila)

    team.kila.send(Server.people.set_role(bo_id, :teacher))
    expect told(bo) == [mama] and told(team.kila).has(susu)
  })
}

test "only the committee gets the plan's stories, and nobody those of an order that wasn't adopted" {
  play(() => {
    team = project()
    for outsider in [team.maria, team.ruth] {
      expect outsider.send(Server.lesson_stories.in_plan()) fails e and e.kind is :forbidden
    }

    for number in [-1, 0, 2] {
      expect told(team.kila, number) fails e and e.kind is :not_found
    }

    expect told(team.kila).is_empty()
    expect told(anonymous()) fails e and e.kind is :signed_out
  })
}

test "a withdrawn book is its author's draft, and waits while a correction does" {
  play(() => {
    team = project()
    id = team.published("Mama", "Mama.")
    rewrite(team.maria, id, "Mama i kam.")
    team.kila.send(Server.shelf.withdraw(seen_version(team.kila, id)))
    expect told(team.maria) == ["Mama by Maria, draft, 4"]
    expect told(team.kila).is_empty() and told(team.ruth).is_empty()

    submit(team.maria, id, "Mama na papa.")
    for person in [team.maria, team.kila] { expect told(person) == ["Mama by Maria, waiting, 2"] }
    expect told(team.ruth).is_empty()

    team.kila.send(Server.review.send_back(seen_proposal(team.kila, id), "Say more."))
    expect told(team.maria) == ["Mama by Maria, draft, 2"] and told(team.kila).is_empty()
  })
}

test "a story keeps the title and text that it was sent with, even if its draft is emptied" {
  play(() => {
    team = project()
    ids = [
      team.published("Mama", "Mama."),
      team.sent("Papa", "Papa."),
      write(team.maria, "A", "A."),
    ]
    for id in ids {
      emptied = Writing { story: Story { title: "Susu", text: " … \n\n!" }, target: 9 }
      _ = team.maria.send(Server.drafts.save(id, Edit.of(writing_of(team.maria, id), emptied)))
    }

    expect told(team.maria) == ["Mama by Maria, in_library, 1", "Papa by Maria, waiting, 2"]
  })
}

test "titles are sorted without regard to capitals or accents, and a shared one is listed twice" {
  play(() => {
    maria = project().maria
    for title in ["Papa", "mama", "Ápa", "Papa", "Nana"] {
      _ = write(maria, story.Title(title), "A.")
    }

    expect maria.send(Server.lesson_stories.in_order(1)).stories.map(it => it.title)
      == ["Ápa", "mama", "Nana", "Papa", "Papa"]
  })
}

test "an adopted order is checked with today's letters, and the plan with only its own" {
  play(() => {
    admin = signed_in("admin")
    teach(admin, "a:1 m:1 b:2")
    _ = write(admin, "A", "Amba.")
    plan_items(admin, "mb:3")
    expect told(admin) == ["A by Admin, draft, 2"]
    expect described(admin.send(Server.lesson_stories.in_plan())) == ["A by Admin, draft, 3"]

    adopt_plan(admin)
    admin.send(Server.lessons.remove(seen_letter(admin, "mb")))
    expect told(admin, 1) == ["A by Admin, draft, 0"] and told(admin, 2) == ["A by Admin, draft, 3"]
    expect described(admin.send(Server.lesson_stories.in_plan())) == ["A by Admin, draft, 2"]
  })
}
