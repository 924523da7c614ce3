// Who can sign in for a supplier. Buyers add them, so this lets the others notice a stranger.
import server/backend { User }
import ./access
import ./state { database }

pub type Colleague = access.Colleague

export query list(user: User) -> List<Colleague> {
  access.colleagues(database.state(), database.members(), user)
}
