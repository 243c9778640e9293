// A project in Tok Pisin, for the scenes to start from.
import calls { Edit }
import server/scenarios { TestClient }
import ../share/story { Picture, Story, Title }
import ./drafts { Writing, writing_of }
import ./lessons { plan_items, plan_lesson, teach }
import ./people { invited }
import ./review { approve }

pub data Project { kila: TestClient, maria: TestClient, ruth: TestClient }

// Kila is on the committee, Maria is an author and Ruth is a teacher. In order 1, y has no lesson.
pub fn project() -> Project {
  kila = invited("Kila", :committee).0
  plan_items(kila, "a:1 ai:11 b:9 d:8 e:7 g:6 h:12 i:2 k:4 l:7 m:1 n:3")
  teach(kila, "ng:10 o:6 p:2 r:8 s:5 t:9 u:5 w:12 y", "na:2 long:6 bilong:7")
  Project { kila, maria: invited("Maria", :author).0, ruth: invited("Ruth").0 }
}

pub fn project_with_books() -> Project {
  team = project()
  team.fill_library()
  team
}

// Plans to move s and u to lesson 4, and k to lesson 5.
pub fn Project.plan_the_swap(self) {
  plan_lesson(@kila, "s", 4)
  plan_lesson(@kila, "u", 4)
  plan_lesson(@kila, "k", 5)
}

// Maria writes a story and sends it. This returns its id.
pub fn Project.sent(
  self,
  title: Title,
  text: Str,
  picture: Picture = :book,
  translation: Str = "",
) -> Text {
  id = @maria.send(Server.drafts.start(6, title))
  writing = Writing { story: Story { title, text, translation, picture }, target: 6 }
  _ = @maria.send(Server.drafts.send(id, Edit.of(writing_of(@maria, id), writing)))
  id
}

pub fn Project.published(
  self,
  title: Title,
  text: Str,
  picture: Picture = :book,
  translation: Str = "",
) -> Text {
  id = @sent(title, text, picture, translation)
  approve(@kila, id)
  id
}

// The books are for lessons 10, 1, 4, 2, 5, 6, 8 and 6.
pub fn Project.fill_library(self) {
  _ = @published("Singsing", "Mama i singsing.\n\nPapa i singsing long ples.", :drum)
  _ = @published("Mama", "Mama.\n\nMama, mama!", :family)
  _ = @published("Pik i kam", "Pik i kam.\n\nPapa! Pik i kam!", :garden)
  _ = @published("Mi na papa", "Mi.\n\nPapa.\n\nMi na papa na mama.", :house)
  _ = @published("Kukim pis", "Papa i kisim pis.\n\nMama i kukim pis.", :fish)
  _ = @published(
    "Kanu i go",
    "Papa i go long kanu.\nMi go long kanu.\n\nKanu i go, i go, i go.\n\nMun i kam.\nMi amamas.",
    :canoe,
    "Father goes in the canoe, and so do I. On and on it goes. The moon comes out, and I'm happy.",
  )
  _ = @published("Dok bilong mi", "Dok bilong mi i ran.\n\nDok i slip.", :dog)
  _ = @published("Kokomo", "Kokomo i kam.\n\nKokomo i kisim popo.", :bird)
}
