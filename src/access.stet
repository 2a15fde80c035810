// Who may see and do what. Queries and mutations get their rows from these functions, and don't
// test the user themselves.
import server/backend { User }
import ./state { Container, State }

// Every colleague sees all that's in the fridge. This gives each container with its id, oldest
// first.
pub fn in_fridge(db: State, _user: User) -> List<(Text, Container)> {
  db.containers.all().to_list()
}

pub fn is_owner(user: User, container: Container) -> Bool { container.owner_id == user.id }
