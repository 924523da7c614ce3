// Who can sign in for a supplier. Buyers add them, so this lets the others notice a stranger.
import server/backend { User }
import server/saved_state
import ./access
import ./state { State, database }

pub type Colleague = access.Colleague

export query list(user: User) -> List<Colleague> {
  // The reply is just what src/secrecy.stet is about.
  claim succeeds and any saved_state.Database<State>.state(_) returned saved {
    any saved_state.Database<State>.members(_) returned accounts {
      identical(result, access.colleagues(saved, accounts, user))
    }
  }

  access.colleagues(database.state(), database.members(), user)
}
