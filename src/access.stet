// Who may see what. Queries and mutations get their rows from these functions, and don't test the
// user themselves.
import server/backend { User }
import ./roles { Role }
import ./state { State, Tender }

pub fn is_buyer(user: User) -> Bool { user.role >= Role.buyer.rank() }

// The tenders that the user may see, with their ids.
pub fn tenders(db: State, user: User) -> List<(Text, Tender)> {
  if is_buyer(user) { db.tenders.all().to_list() } else { [] }
}
