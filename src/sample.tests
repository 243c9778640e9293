// A project in Tok Pisin, for the scenes to start from.
import calls { Edit }
import server/scenarios { TestClient }
import ../share/story { Picture, Story, Title }
import ./drafts { Writing, writing_of }
import ./lessons { teach }
import ./people { invited }
import ./review { approve }

pub data Project { kila: TestClient, maria: TestClient, ruth: TestClient }

// Kila is on the committee, Maria is an author and Ruth is a teacher. The letter y has no lesson.
pub fn project() -> Project {
  kila = invited("Kila", :committee).0
  teach(kila, "a:1 ai:11 b:9 d:8 e:7 g:6 h:12 i:2 k:4 l:7 m:1 n:3")
  teach(kila, "ng:10 o:6 p:2 r:8 s:5 t:9 u:5 w:12 y", "na:2 long:6 bilong:7")
  Project { kila, maria: invited("Maria", :author).0, ruth: invited("Ruth").0 }
}

// Maria writes a story and sends it. This returns its id.
pub fn Project.sent(
  self,
  title: Title,
  text: Str,
  picture: Picture = :book,
  translation: Str = "",
) -> Text {
  id = @maria.send(Server.drafts.start(6, title))
  writing = Writing { story: Story { title, text, translation, picture }, target: 6 }
  _ = @maria.send(Server.drafts.send(id, Edit.of(writing_of(@maria, id), writing)))
  id
}

pub fn Project.published(
  self,
  title: Title,
  text: Str,
  picture: Picture = :book,
  translation: Str = "",
) -> Text {
  id = @sent(title, text, picture, translation)
  approve(@kila, id)
  id
}
