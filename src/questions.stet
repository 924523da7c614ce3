// The suppliers' private questions. Nothing here lets a buyer write to a supplier, since that would
// be an answer for one of them alone.
import calls
import server/backend { Now, Staff, Tx, User }
import server/private_rows { Private }
import server/saved_state
import ./access { Asked, Colleague }
import ./notices
import ./state { Question, State, database, has_moved }
import ./tenders

pub type QuestionText = state.QuestionText
pub type Status = state.QuestionStatus

pub data ListedQuestion {
  key id: Text,
  text: Text,
  supplier: Text?,  // its name, which only a buyer gets
  asker: Text,
  asked_at: Moment,
  status: Status,
}

// The oldest comes first. A supplier gets only its own.
export query list(user: User, tender_id: Text) -> List<ListedQuestion> {
  // The reply or the refusal is just what src/secrecy.stet is about.
  claim any saved_state.Database<State>.state(_) returned saved {
    any saved_state.Database<State>.members(_) returned accounts {
      team = access.colleagues(saved, accounts, user)
      if succeeds {
        listed(saved, user, team, tender_id) returns reply and identical(result, reply)
      } else {
        fails calls.CallError(refusal)
          and listed(saved, user, team, tender_id) fails expected
          and refusal == expected
      }
    }
  }

  db = database.state()
  listed(db, user, access.colleagues(db, database.members(), user), tender_id)
}

pub fn listed(db: State, user: User, team: [Colleague], tender_id: Str) -> List<ListedQuestion> {
  visible = access.questions(db, user, tender_id)
  closing = db.closing_date(tender_id)
  visible.map(asked => ListedQuestion {
    id: asked.id,
    text: asked.question.text,
    supplier: access.supplier(db, user, asked.supplier_id)?.name_on(closing),
    asker: access.author(db, user, team, asked.question.asker_id),
    asked_at: asked.question.asked_at,
    status: asked.question.status,
  })
}

// Each question is mailed to the buyers and compared with each answer, so a flood of them could
// hold up the whole tender.
const most_per_supplier = 200

export mutation ask(
  user: User,
  edit db: State,
  edit tx: Tx,
  tender_id: Text,
  text: QuestionText,
) -> Text {
  supplier_id = asking_for(db, user, tender_id, tx.now)
  id = tx.new_id()
  question = Question { text, asker_id: user.id, asked_at: tx.now, status: :waiting }
  db.questions.insert((tender_id, id), Private(supplier_id, question))
  notices.announce_question(edit tx, tender_id)
  id
}

// Returns the user's supplier, or refuses if it may not ask now.
pub fn asking_for(db: State, user: User, tender_id: Str, now: Moment) -> Text {
  claim succeeds
    == (tenders.may_act(db, user, tender_id, now)
      and access.questions(db, user, tender_id).size < 200)

  supplier_id = access.bidding_for(db, user, tender_id)
  tenders.check_not_closed(db, user, tender_id, now)
  if access.questions(db, user, tender_id).size >= most_per_supplier {
    fail calls.invalid("A supplier can ask up to {most_per_supplier} questions about one tender.")
  }

  supplier_id
}

export mutation withdraw(user: User, edit db: State, now: Now, tender_id: Text, id: Text) {
  _ = access.bidding_for(db, user, tender_id)
  tenders.check_not_closed(db, user, tender_id, now)
  change_status(edit db, user, tender_id, id, :waiting, :withdrawn)
}

export mutation set_aside(buyer: Staff, edit db: State, now: Now, tender_id: Text, id: Text) {
  user = User.of_staff(buyer)
  tenders.check_not_closed(db, user, tender_id, now)
  change_status(edit db, user, tender_id, id, :waiting, :set_aside)
}

export mutation reopen(buyer: Staff, edit db: State, now: Now, tender_id: Text, id: Text) {
  user = User.of_staff(buyer)
  tenders.check_not_closed(db, user, tender_id, now)
  change_status(edit db, user, tender_id, id, :set_aside, :waiting)
}

pub fn mark_answered(edit db: State, user: User, tender_id: Str, ids: [Text], number: Int) {
  claim if succeeds { are_answered(old db, db, tender_id, number) }

  for id in ids {
    invariant are_answered(old db, db, tender_id, number)

    change_status(edit db, user, tender_id, id, :waiting, :answered(number))
  }
}

// Whether each question that has changed is in this tender, and now has this answer.
spec fn are_answered(before: State, after: State, tender_id: Str, number: Int) -> Bool {
  every key: (Text, Text) {
    (was, saved) = (before.questions.row(key), after.questions.row(key))
    identical(saved, was)
      or (key.0 == tender_id and has_moved(was, saved, :waiting, :answered(number)))
  }
}

// The user's screen may be out of date, so this refuses unless the status is still `expected`.
fn change_status(
  edit db: State,
  user: User,
  tender_id: Str,
  id: Str,
  expected: Status,
  status: Status,
) {
  claim db.questions.differs_only_at(old db.questions, (tender_id, id))
  claim if succeeds {
    has_moved(
      old db.questions.row((tender_id, id)),
      db.questions.row((tender_id, id)),
      expected,
      status,
    )
  }

  Asked { supplier_id, question, .. } = access.question(db, user, tender_id, id)
  if question.status != expected { fail calls.invalid(already(question.status)) }
  db.questions.put((tender_id, id), Private(supplier_id, Question { ..question, status }))
}

table already(status: Status) -> Str {
  :waiting     => "That question is already waiting for an answer."
  :withdrawn   => "That question has been withdrawn."
  :set_aside   => "That question has been set aside."
  :answered(_) => "That question has already been answered."
}
