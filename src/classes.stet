// The lesson that a teacher's class has reached, which is where the library opens for them.
import server/backend { User }
import ../share/order { Lesson }
import ./state { State }

export query lesson_reached(user: User, db: State) -> Lesson { db.classes.get(user.id) else 1 }

export mutation reach(user: User, edit db: State, lesson: Lesson) {
  db.classes.put(user.id, lesson)
}
