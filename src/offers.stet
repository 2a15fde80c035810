// Giving food away. Its owner marks it as up for grabs, and a colleague takes it.
import server/backend { User }
import ./access
import ./state { Container, State }

export mutation set_offered(user: User, edit db: State, id: Text, is_offered: Bool) {
  claim succeeds
    == ((old db).containers.row(id) is some(was) and was.owner_id == user.id and was.exit is none)
  claim if succeeds and (old db).containers.row(id) is some(was) {
    db.containers.row(id) == Container { ..was, is_offered }
  }

  saved = access.own_container(db, user, id)
  db.containers.put(id, Container { ..saved, is_offered })
}
