// A supplier's word that it has read a material answer.
import calls
import server/backend { Now, User }
import server/saved_state
import ./access { Colleague }
import ./state { Acknowledgment, State, database }
import ./tenders

// Who acknowledged the answer with this number, and when. For a buyer `person` is their name, and
// for a contact it's their address, or "you".
pub data Receipt { number: Int, person: Text, at: Moment }

pub fn receipts(
  db: State,
  user: User,
  team: [Colleague],
  tender_id: Str,
  supplier_id: Str,
) -> List<Receipt> {
  access.acknowledgments(db, user, tender_id, supplier_id).map(((key, saved)) => Receipt {
    number: key.2,
    person: access.author(db, user, team, saved.user_id),
    at: saved.at,
  })
}

// Those of the user's own company. A buyer has none.
export query own(user: User, tender_id: Text) -> List<Receipt> {
  // The reply is just what src/secrecy.stet is about.
  claim succeeds and any saved_state.Database<State>.state(_) returned saved {
    any saved_state.Database<State>.members(_) returned accounts {
      identical(
        result,
        own_receipts(saved, user, access.colleagues(saved, accounts, user), tender_id),
      )
    }
  }

  db = database.state()
  own_receipts(db, user, access.colleagues(db, database.members(), user), tender_id)
}

pub fn own_receipts(db: State, user: User, team: [Colleague], tender_id: Str) -> List<Receipt> {
  supplier_id = db.contacts.get(user.id) else return []
  receipts(db, user, team, tender_id, supplier_id)
}

// This takes one answer's number, so it can't cover one that came after the page was drawn.
export mutation add(user: User, edit db: State, now: Now, tender_id: Text, number: Int) {
  claim succeeds
    == (tenders.may_act(old db, user, tender_id, now) and (old db).is_material(tender_id, number))
  claim if succeeds {
    db.contacts.row(user.id) is some(employer)
      and not db.is_owed(tender_id, employer, number)
      and db.acknowledgments.differs_only_at(old db.acknowledgments, (tender_id, employer, number))
  }

  supplier_id = access.bidding_for(db, user, tender_id)
  tenders.check_not_closed(db, user, tender_id, now)
  if db.answers.get((tender_id, number))?.is_material != true {
    fail calls.invalid("Only a material answer can be acknowledged.")
  }

  // If a colleague got there first, theirs stands.
  if db.acknowledgments.has((tender_id, supplier_id, number)) { return }
  db.acknowledgments.insert((tender_id, supplier_id, number), Acknowledgment {
    user_id: user.id,
    at: now,
  })
}
