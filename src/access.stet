// Who may see what. Queries and mutations get their rows from these functions, and don't test the
// user themselves.
import calls
import text_search
import server/backend { User }
import server/private_rows { Private }
import ./roles { Role }
import ./state { Acknowledgment, Answer, Question, State, Supplier, Tender }

pub fn is_buyer(user: User) -> Bool { user.role >= Role.buyer.rank() }

fn may_see_supplier(db: State, user: User, supplier_id: Str) -> Bool {
  is_buyer(user) or db.contacts.get(user.id) == supplier_id
}

// Returns none unless the user is a buyer, or works for the supplier that the row belongs to.
pub fn open<T>(db: State, user: User, stored: Private<T>) -> read T? {
  from stored

  claim (result is not none)
    == (user.role >= Role.buyer.rank() or db.contacts.row(user.id) == stored.owner)

  if not may_see_supplier(db, user, stored.owner) { return none }
  stored.read(private_rows.read_as(stored.owner))
}

// ## Names
// A buyer types every name, so one that a supplier could read would be a way to answer it alone.

// Returns none unless the user is a buyer.
pub fn supplier(db: State, user: User, id: Str) -> Supplier? {
  claim (result is not none)
    == (user.role >= Role.buyer.rank() and db.suppliers.row(id) is not none)

  if not is_buyer(user) { return none }
  stored = try db.suppliers.get(id)
  open(db, user, stored)
}

// A buyer gets every supplier, with its id.
pub fn suppliers(db: State, user: User) -> List<(Text, Supplier)> {
  db.suppliers.all().keys().filter_map(id => (id, try supplier(db, user, id)))
}

// What the user reads after "asked by" or "acknowledged by".
pub fn author(db: State, user: User, id: Str) -> Text {
  claim user.role >= Role.buyer.rank() or result == "you" or result == "a colleague"

  if is_buyer(user) { return db.names.get(id) else "" }
  if id == user.id { "you" } else { "a colleague" }
}

// ## Tenders

fn may_see_tender(db: State, user: User, id: Str) -> Bool {
  is_buyer(user)
    or (db.contacts.get(user.id) is some(supplier_id) and db.invitations.has((id, supplier_id)))
}

pub fn tender_ids(db: State, user: User) -> List<Text> {
  db.tenders.all().keys().filter(id => may_see_tender(db, user, id))
}

// A supplier who isn't invited can't tell the tender from one that doesn't exist.
pub fn tender(db: State, user: User, id: Str) -> Tender {
  spec is_invited =
    db.contacts.row(user.id) is some(own) and db.invitations.row((id, own)) is not none
  claim succeeds
    == (db.tenders.row(id) is not none and (user.role >= Role.buyer.rank() or is_invited))

  if may_see_tender(db, user, id) and db.tenders.get(id) is some(found) { return found }
  fail calls.not_found("There's no such tender, or you haven't been invited to it.")
}

// A buyer gets the invited suppliers' ids and names, in the order of those. A closed tender has the
// names that it closed with.
pub fn bidders(db: State, user: User, tender_id: Str) -> List<(Text, Text)> {
  _ = tender(db, user, tender_id)
  closing = db.closing_date(tender_id)
  suppliers(db, user)
    .filter(((id, _)) => db.invitations.has((tender_id, id)))
    .map(((id, found)) => (id, found.name_on(closing)))
    .sorted_by(((_, name)) => text_search.fold(name))
}

// Returns the id of the supplier that the user acts for in this tender.
pub fn bidding_for(db: State, user: User, tender_id: Str) -> Text {
  _ = tender(db, user, tender_id)
  if is_buyer(user) { fail calls.forbidden("Only a supplier can do that.") }
  db.contacts.get(user.id) else never
}

// ## Questions

pub data Asked { id: Text, supplier_id: Text, question: Question }

pub fn question(db: State, user: User, tender_id: Str, id: Str) -> Asked {
  if db.questions.get((tender_id, id)) is some(stored) and open(db, user, stored) is some(found) {
    return Asked { id, supplier_id: stored.owner, question: found }
  }

  fail calls.not_found("There's no such question.")
}

// The questions that the user may see, oldest first.
pub fn questions(db: State, user: User, tender_id: Str) -> List<Asked> {
  claim if succeeds and user.role < Role.buyer.rank() {
    every asked in result {
      db.questions.row((tender_id, asked.id)) is some(stored)
        and db.contacts.row(user.id) == stored.owner
    }
  }

  _ = tender(db, user, tender_id)
  db.questions.all().under(tender_id).to_list().filter_map(((key, stored)) => {
    Asked { id: key.1, supplier_id: stored.owner, question: try open(db, user, stored) }
  })
}

// ## Answers

// Whoever may see a tender gets all of its answers, with their keys, oldest first.
pub fn answers(db: State, user: User, tender_id: Str) -> List<((Text, Int), Answer)> {
  // Neither of these mentions the user, so everyone who gets a list gets the same answers.
  claim if succeeds {
    every (key, answer) in result { key.0 == tender_id and db.answers.row(key) == answer }
  }

  claim if succeeds {
    every key: (Text, Int) {
      if key.0 == tender_id and db.answers.row(key) is not none {
        result.map(row => row.0).has(key)
      }
    }
  }

  _ = tender(db, user, tender_id)
  db.answers.all().under(tender_id).to_list()
}

// One supplier's acknowledgments, with their keys. Its rivals get none.
pub fn acknowledgments(
  db: State,
  user: User,
  tender_id: Str,
  supplier_id: Str,
) -> List<((Text, Text, Int), Acknowledgment)> {
  if not may_see_supplier(db, user, supplier_id) { return [] }
  db.acknowledgments.all().under((tender_id, supplier_id)).to_list()
}
