// Listing tenders, and writing their terms.
import calls
import time { Date }
import server/backend { Staff, Tx, User }
import ./access
import ./state { Description, State, Tender, Title }
import ./swiss_time

pub data Terms { title: Title, description: Description, original_closing: Date }

pub data ListedTender { key id: Text, title: Text, closing: Date }

// The tender that closes first comes first.
export query list(user: User, db: State) -> List<ListedTender> {
  access.tenders(db, user)
    .map(((id, tender)) => ListedTender {
      id,
      title: tender.title,
      closing: tender.original_closing,
    })
    .sorted_by(listed => listed.closing)
}

export mutation create(_: Staff, edit db: State, edit tx: Tx, terms: Terms) -> Text {
  id = tx.new_id()
  db.tenders.insert(id, checked(terms, tx.now))
  id
}

fn checked(terms: Terms, now: Moment) -> Tender {
  Terms { title, description, original_closing } = terms
  if original_closing < swiss_time.date(now) {
    fail calls.invalid("That date has already passed in Switzerland.", field: "original_closing")
  }

  Tender { title, description, original_closing }
}
