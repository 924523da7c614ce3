// Who may see what. Queries and mutations get their rows from these functions, and don't test the
// user themselves.
import calls
import text_search
import server/backend { User }
import server/members { Members }
import server/private_rows { Private }
import ./list_lemmas { filter_keeps_order }
import ./roles { Role }
import ./state { Acknowledgment, Document, NumberedAnswer, Question, State, Supplier, Tender }
import ./versions { Entry }

pub fn is_buyer(user: User) -> Bool { user.role >= Role.buyer.rank() }

fn may_see_supplier(db: State, user: User, supplier_id: Str) -> Bool {
  is_buyer(user) or db.contacts.get(user.id) == supplier_id
}

// The claims say who may see what in these terms, apart from the code's own tests.
pub spec fn buys(user: User) -> Bool { user.role >= Role.buyer.rank() }

pub spec fn takes_part(db: State, user: User, tender_id: Str) -> Bool {
  is_invited =
    db.contacts.row(user.id) is some(own) and db.invitations.row((tender_id, own)) is not none
  db.tenders.row(tender_id) is not none and (buys(user) or is_invited)
}

// Returns none unless the user is a buyer, or works for the supplier that the row belongs to.
pub fn open<T: Copy>(db: State, user: User, stored: Private<T>) -> read T? {
  from stored

  claim (result is not none) == (buys(user) or db.contacts.row(user.id) == stored.owner)
  claim if result is some(row) { identical(stored, Private<T>(stored.owner, row)) }

  if not may_see_supplier(db, user, stored.owner) { return none }
  stored.read(private_rows.read_as(stored.owner))
}

// ## Names
// A buyer types every name, so one that a supplier could read would be a way to answer it alone.

// Returns none unless the user is a buyer.
pub fn supplier(db: State, user: User, id: Str) -> Supplier? {
  claim (result is not none) == (buys(user) and db.suppliers.row(id) is not none)
  claim if result is some(found) and db.suppliers.row(id) is some(saved) {
    identical(saved, Private(saved.owner, found))
  }

  if not is_buyer(user) { return none }
  stored = try db.suppliers.get(id)
  open(db, user, stored)
}

// A buyer gets every supplier, with its id.
pub fn suppliers(db: State, user: User) -> List<(Text, Supplier)> {
  claim every id: Text {
    result.map(row => row.0).has(id) == (buys(user) and db.suppliers.row(id) is not none)
  }

  db.suppliers.all().keys().filter_map(id => (id, try supplier(db, user, id)))
}

pub data Colleague { key id: Text, email: Text, is_disabled: Bool }

pub spec fn is_colleague(db: State, accounts: Members, user: User, shown: Colleague) -> Bool {
  db.contacts.row(user.id) is some(own)
    and db.contacts.row(shown.id) == own
    and accounts.get(shown.id) is some(member)
    and not member.invited
    and shown.email == member.name
    and shown.is_disabled == member.disabled
}

// Everyone who has joined for the user's company, including the user. A buyer could put words in an
// address too, so it isn't shown until someone has used the link that was mailed to it.
pub fn colleagues(db: State, accounts: Members, user: User) -> List<Colleague> {
  claim every shown in result { is_colleague(db, accounts, user, shown) }
  claim every shown: Colleague {
    if is_colleague(db, accounts, user, shown) { result.has(shown) }
  }

  claim result.strictly_sorted((a, b) => a.id < b.id)

  supplier_id = db.contacts.get(user.id) else return []
  db.contacts_of(supplier_id).filter_map(id => {
    member = try accounts.get(id)
    if member.invited { return none }
    Colleague { id, email: member.name, is_disabled: member.disabled }
  })
}

// What the user reads after "asked by" or "acknowledged by". `team` is their colleagues, and a
// buyer has none.
pub fn author(db: State, user: User, team: [Colleague], id: Str) -> Text {
  claim if not buys(user) {
    if id == user.id {
      result == "you"
    } else {
      any colleague in team { colleague.id == id and result == colleague.email }
    }
  }

  if is_buyer(user) { return db.names.get(id) else "" }
  if id == user.id { return "you" }
  address(team, id)
}

// A colleague's address, even if they're disabled.
pub fn address(team: [Colleague], id: Str) -> Text {
  claim any colleague in team { colleague.id == id and result == colleague.email }

  team.first_where(it => it.id == id)?.email else panic("nobody who has joined is removed")
}

// ## Tenders

fn may_see_tender(db: State, user: User, id: Str) -> Bool {
  is_buyer(user)
    or (db.contacts.get(user.id) is some(supplier_id) and db.invitations.has((id, supplier_id)))
}

pub fn tender_ids(db: State, user: User) -> List<Text> {
  claim every id: Text { result.has(id) == takes_part(db, user, id) }
  claim result.strictly_sorted((a, b) => a < b)

  db.tenders.all().keys().filter(id => may_see_tender(db, user, id))
}

// A supplier who isn't invited can't tell the tender from one that doesn't exist.
pub fn tender(db: State, user: User, id: Str) -> Tender {
  claim succeeds == takes_part(db, user, id)
  claim if succeeds { db.tenders.row(id) == result }

  if may_see_tender(db, user, id) and db.tenders.get(id) is some(found) { return found }
  fail calls.not_found("There's no such tender, or you haven't been invited to it.")
}

// A buyer gets the invited suppliers' ids and names, in the order of those. A closed tender has the
// names that it closed with.
pub fn bidders(db: State, user: User, tender_id: Str) -> List<(Text, Text)> {
  claim succeeds == takes_part(db, user, tender_id)
  claim if succeeds and not buys(user) { result.is_empty() }
  claim if succeeds and buys(user) {
    is_permutation(result.map(bidder => bidder.0), db.invited_to(tender_id))
  }

  _ = tender(db, user, tender_id)
  if not is_buyer(user) { return [] }
  closing = db.closing_date(tender_id)
  named = db.invited_to(tender_id).map(id => {
    found = supplier(db, user, id) else panic("a supplier is never removed")
    (id, found.name_on(closing))
  })

  named.sorted_by(((_, name)) => text_search.fold(name))
}

// Returns the id of the supplier that the user acts for in this tender.
pub fn bidding_for(db: State, user: User, tender_id: Str) -> Text {
  claim succeeds == (takes_part(db, user, tender_id) and not buys(user))
  claim if succeeds { db.contacts.row(user.id) == result }

  _ = tender(db, user, tender_id)
  if is_buyer(user) { fail calls.forbidden("Only a supplier can do that.") }
  db.contacts.get(user.id) else never
}

// ## Questions

pub data Asked { id: Text, supplier_id: Text, question: Question }

// Whether this is a saved question, and the user is a buyer or works for the supplier that asked
// it.
pub spec fn may_read(db: State, user: User, tender_id: Str, asked: Asked) -> Bool {
  identical(
    db.questions.row((tender_id, asked.id)),
    some(Private(asked.supplier_id, asked.question)),
  ) and (buys(user) or db.contacts.row(user.id) == asked.supplier_id)
}

pub fn question(db: State, user: User, tender_id: Str, id: Str) -> Asked {
  spec owner = db.questions.row((tender_id, id))?.owner
  claim succeeds == (owner is not none and (buys(user) or db.contacts.row(user.id) == owner))
  claim if succeeds { result.id == id and may_read(db, user, tender_id, result) }

  if db.questions.get((tender_id, id)) is some(stored) and open(db, user, stored) is some(found) {
    return Asked { id, supplier_id: stored.owner, question: found }
  }

  fail calls.not_found("There's no such question.")
}

// The questions that the user may see, oldest first.
pub fn questions(db: State, user: User, tender_id: Str) -> List<Asked> {
  claim succeeds == takes_part(db, user, tender_id)
  claim if succeeds {
    every asked in result { may_read(db, user, tender_id, asked) }
  }

  claim if succeeds {
    every asked: Asked {
      if may_read(db, user, tender_id, asked) { result.has(asked) }
    }
  }

  claim if succeeds { result.strictly_sorted((a, b) => a.id < b.id) }

  _ = tender(db, user, tender_id)
  question_rows(db, user, tender_id).map(((key, stored)) => {
    Asked { id: key.1, supplier_id: stored.owner, question: open(db, user, stored) else never }
  })
}

fn question_rows(db: State, user: User, tender_id: Str) -> List<((Text, Text), Private<Question>)> {
  claim every (key, stored) in result {
    key.0 == tender_id
      and identical(db.questions.row(key), some(stored))
      and may_see_supplier(db, user, stored.owner)
  }

  claim every key: (Text, Text) {
    if key.0 == tender_id
        and db.questions.row(key) is some(stored)
        and may_see_supplier(db, user, stored.owner) {
      result.has((key, stored))
    }
  }

  claim result.strictly_sorted((a, b) => a.0.1 < b.0.1)

  rows = db.questions.all().under(tender_id).to_list()
  proof filter_keeps_order(
    rows,
    row => may_see_supplier(db, user, row.1.owner),
    (a, b) => a.0.1 < b.0.1,
  )
  rows.filter(row => may_see_supplier(db, user, row.1.owner))
}

// ## Answers

// Whoever may see a tender gets all of its answers, oldest first.
pub fn answers(db: State, user: User, tender_id: Str) -> List<NumberedAnswer> {
  claim succeeds == takes_part(db, user, tender_id)

  // None of these mentions the user, so everyone who gets a list gets the same answers.
  claim if succeeds {
    every row in result { db.answers.row((tender_id, row.number)) == row.answer }
  }

  claim if succeeds {
    every number: Int {
      if db.answers.row((tender_id, number)) is some(answer) {
        result.has(NumberedAnswer { number, answer })
      }
    }
  }

  claim if succeeds { result.strictly_sorted((a, b) => a.number < b.number) }

  _ = tender(db, user, tender_id)
  db.answers_in(tender_id)
}

// One supplier's acknowledgments, with their keys. Its rivals get none.
pub fn acknowledgments(
  db: State,
  user: User,
  tender_id: Str,
  supplier_id: Str,
) -> List<((Text, Text, Int), Acknowledgment)> {
  spec may_see = buys(user) or db.contacts.row(user.id) == supplier_id
  claim may_see or result.is_empty()
  claim every (key, saved) in result {
    key.0 == tender_id and key.1 == supplier_id and db.acknowledgments.row(key) == saved
  }

  claim every key: (Text, Text, Int) {
    if may_see
        and key.0 == tender_id
        and key.1 == supplier_id
        and db.acknowledgments.row(key) is some(saved) {
      result.has((key, saved))
    }
  }

  claim result.strictly_sorted((a, b) => a.0.2 < b.0.2)

  if not may_see_supplier(db, user, supplier_id) { return [] }
  db.acknowledgments.all().under((tender_id, supplier_id)).to_list()
}

// ## Documents

// Whoever may see a tender gets every version of its documents, oldest first.
pub fn documents(db: State, user: User, tender_id: Str) -> List<Entry> {
  claim succeeds == takes_part(db, user, tender_id)

  // Neither of these mentions the user, so everyone who gets a list gets the same versions.
  claim if succeeds {
    every version: Document {
      (any entry in result { entry.document == version }) == db.has_version(tender_id, version)
    }
  }

  claim if succeeds {
    every entry in result {
      (entry.ending is not none) == db.has_ended(tender_id, entry.document.id)
    }
  }

  versions.history(tender(db, user, tender_id), answers(db, user, tender_id))
}

// A supplier who isn't invited can't tell a version from one that doesn't exist.
pub fn document(db: State, user: User, tender_id: Str, id: Str) -> Document {
  spec exists = any version: Document { version.id == id and db.has_version(tender_id, version) }
  claim succeeds == (takes_part(db, user, tender_id) and exists)
  claim if succeeds { result.id == id and db.has_version(tender_id, result) }
  claim if fails calls.CallError(refusal) { refusal == calls.not_found() }

  if db.tenders.has(tender_id)
      and may_see_tender(db, user, tender_id)
      and documents(db, user, tender_id).first_where(it => it.document.id == id) is some(entry) {
    return entry.document
  }

  fail calls.not_found()
}
