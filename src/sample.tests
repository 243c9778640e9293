// A project in Tok Pisin, for the scenes to start from.
import server/scenarios { TestClient }
import ./lessons { teach }
import ./people { invited }

pub data Project { kila: TestClient, maria: TestClient, ruth: TestClient }

// Kila is on the committee, Maria is an author and Ruth is a teacher. The letter y has no lesson.
pub fn project() -> Project {
  kila = invited("Kila", :committee).0
  teach(kila, "a:1 ai:11 b:9 d:8 e:7 g:6 h:12 i:2 k:4 l:7 m:1 n:3")
  teach(kila, "ng:10 o:6 p:2 r:8 s:5 t:9 u:5 w:12 y", "na:2 long:6 bilong:7")
  Project { kila, maria: invited("Maria", :author).0, ruth: invited("Ruth").0 }
}
