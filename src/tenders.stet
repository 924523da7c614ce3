// Listing tenders, and writing their terms.
import calls { Edit, Seen }
import time { Date }
import server/backend { Now, Staff, Tx, User }
import ../share/dates
import ./access
import ./state { Description, State, Tender, Title }
import ./swiss_time

pub data Terms { title: Title, description: Description, original_closing: Date }

pub fn Terms.new(tender: Tender) -> Terms {
  Tender { title, description, original_closing, documents: _ } = tender
  Terms { title, description, original_closing }
}

pub type Stage = open | draft | closed

pub data MaterialAnswer { number: Int, date: Date }

// How far the material answers have been acknowledged, as each side may know it.
pub type Standing = buyer(up_to_date: Int, invited: Int) | supplier(unacknowledged: List<Int>)

// A tender as one user sees it. Its dates are Swiss ones.
pub data Overview {
  key id: Text,
  terms: Terms,
  stage: Stage,
  today: Date,
  closing: Date,
  answer_count: Int,
  material: List<MaterialAnswer>,  // oldest first
  waiting_count: Int,              // of the questions that the user may see
  standing: Standing,
}

export query list(user: User, db: State, now: Now) -> List<Overview> {
  most_urgent_first(overviews(user, db, now))
}

pub fn overviews(user: User, db: State, now: Now) -> List<Overview> {
  spec ids = access.tender_ids(db, user)
  claim succeeds and result.size == ids.size
  claim if succeeds {
    every i in 0..ids.size {
      overview(user, db, now, ids[i]) returns one and identical(result[i], one)
    }
  }

  access.tender_ids(db, user).map(id => overview(user, db, now, id))
}

// Open tenders come first, and then those whose closing date is nearest.
fn most_urgent_first(tenders: [Overview]) -> List<Overview> {
  tenders.sorted_by(it => (Int(it.stage), time.days_between(it.today, it.closing).abs()))
}

export query overview(user: User, db: State, now: Now, id: Text) -> Overview {
  claim succeeds == access.takes_part(db, user, id)
  claim if succeeds {
    every day: Date { (day > result.closing) == db.is_too_late(id, day) }
  }

  claim if succeeds { is_true_standing(db, user, id, result.standing) }

  tender = access.tender(db, user, id)
  Overview {
    id,
    terms: Terms(tender),
    stage: if db.is_draft(id) { :draft } else if db.has_closed(id, now) { :closed } else { :open },
    today: swiss_time.date(now),
    closing: db.closing_date(id),
    answer_count: access.answers(db, user, id).size,
    material: db.material_numbers(id)
      .map(number => MaterialAnswer { number, date: db.answer_date(id, number) }),
    waiting_count: access.questions(db, user, id).count(it => it.question.status is :waiting),
    standing: standing(db, user, id),
  }
}

spec fn is_true_standing(db: State, user: User, id: Str, shown: Standing) -> Bool {
  match shown {
    :buyer(up_to_date, invited) => access.buys(user)
      and invited == db.invited_to(id).size
      and up_to_date == db.invited_to(id).count(supplier_id => db.is_up_to_date(id, supplier_id))
    :supplier(numbers) => not access.buys(user)
      and db.contacts.row(user.id) is some(own)
      and every number: Int { numbers.has(number) == db.is_owed(id, own, number) }
  }
}

fn standing(db: State, user: User, id: Text) -> Standing {
  claim if access.takes_part(db, user, id) { succeeds and is_true_standing(db, user, id, result) }

  if not access.is_buyer(user) {
    return :supplier(db.unacknowledged(id, access.bidding_for(db, user, id)))
  }

  invited = db.invited_to(id)
  :buyer(invited.count(supplier_id => db.unacknowledged(id, supplier_id).is_empty()), invited.size)
}

// Whether the user works for an invited supplier, and the tender is still open.
pub spec fn may_act(db: State, user: User, id: Str, now: Moment) -> Bool {
  access.takes_part(db, user, id) and not access.buys(user) and not db.has_closed(id, now)
}

pub fn check_not_closed(db: State, user: User, id: Str, now: Moment) {
  _ = access.tender(db, user, id)
  if not db.has_closed(id, now) { return }
  if db.is_draft(id) {
    fail calls.invalid("This draft's closing date has passed. Change that first.")
  }

  closed_on = dates.long(db.closing_date(id))
  fail calls.invalid("This tender closed on {closed_on}, so nothing in it can change.")
}

// ## Drafts

export mutation create(_: Staff, edit db: State, edit tx: Tx, terms: Terms) -> Text {
  id = tx.new_id()
  db.tenders.insert(id, checked(terms, tx.now))
  id
}

export mutation update(
  buyer: Staff,
  edit db: State,
  now: Now,
  id: Text,
  change: Edit<Terms>,
) -> Terms {
  claim db.tenders.row(id)?.documents == (old db).tenders.row(id)?.documents

  tender = draft(db, buyer, id)
  terms = change.over(Terms(tender))
  db.tenders.put(id, Tender { ..checked(terms, now), documents: tender.documents })
  terms
}

export mutation delete(buyer: Staff, edit db: State, id: Text, seen: Seen<Terms>) {
  seen.check_unchanged(Terms(draft(db, buyer, id)))
  db.tenders.remove(id)
}

pub fn draft(db: State, buyer: Staff, id: Str) -> Tender {
  tender = access.tender(db, User.of_staff(buyer), id)
  if not db.is_draft(id) {
    fail calls.invalid(
      "Suppliers have been invited, so these terms are fixed. Publish an answer instead."
    )
  }

  tender
}

fn checked(terms: Terms, now: Moment) -> Tender {
  Terms { title, description, original_closing } = terms
  if original_closing < swiss_time.date(now) {
    fail calls.invalid("That date has already passed in Switzerland.", field: "original_closing")
  }

  Tender { title, description, original_closing }
}
