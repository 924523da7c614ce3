// The public answers. An answer has no recipient, so every invited supplier reads the same list.
import calls
import server/backend { Now, Staff, Tx, User }
import server/members { Members }
import ./access
import ./account
import ./anonymity { Name, repeats }
import ./notices
import ./questions
import ./state { Answer, AnswerText, QuestionText, State, database }
import ./tenders

pub data PublishedAnswer {
  key number: Int,
  question: QuestionText,
  text: AnswerText,
  is_material: Bool,
  published_at: Moment,
  corrects: Int?,
}

fn PublishedAnswer.new(number: Int, answer: Answer) -> PublishedAnswer {
  Answer { question, text, is_material, published_at, corrects } = answer
  PublishedAnswer { number, question, text, is_material, published_at, corrects }
}

// The oldest comes first.
export query list(user: User, db: State, tender_id: Text) -> List<PublishedAnswer> {
  claim succeeds == access.takes_part(db, user, tender_id)
  claim if succeeds {
    every shown in result {
      db.answers.row((tender_id, shown.number)) == (Answer {
        question: shown.question,
        text: shown.text,
        is_material: shown.is_material,
        published_at: shown.published_at,
        corrects: shown.corrects,
      })
    }
  }

  claim if succeeds {
    every number: Int {
      if db.answers.row((tender_id, number)) is not none {
        result.map(shown => shown.number).has(number)
      }
    }
  }

  access.answers(db, user, tender_id).map(((key, answer)) => PublishedAnswer(key.1, answer))
}

// This isn't a Bool, so that a form has no default and the buyer has to decide.
pub type Weight = material | minor

// `question_ids` are the private questions that it settles. There may be several, or none.
pub data NewAnswer {
  question: QuestionText,
  text: AnswerText,
  weight: Weight,
  question_ids: List<Text> = [],
  corrects: Int? = none,
}

// Returns the answer's number.
export mutation publish(
  buyer: Staff,
  edit db: State,
  edit tx: Tx,
  tender_id: Text,
  answer: NewAnswer,
) -> Int {
  claim if succeeds {
    db.answers.row((tender_id, result)) is some(saved)
      and saved.question == answer.question
      and saved.text == answer.text
      and saved.is_material == (answer.weight is not :minor)
  }

  user = User.of_staff(buyer)
  check_open(db, user, tx.now, tender_id)
  check_correction(db, tender_id, answer)
  check_wording(db, tx.members, user, tender_id, answer)
  number = db.answers.count_under(tender_id) + 1
  questions.mark_answered(edit db, user, tender_id, answer.question_ids, number)
  db.answers.insert((tender_id, number), Answer {
    question: answer.question,
    text: answer.text,
    is_material: answer.weight is :material,
    published_at: tx.now,
    corrects: answer.corrects,
  })

  notices.announce_answer(db, edit tx, tender_id, number)
  number
}

// Lets a buyer hear of a slip before they're asked to confirm.
export query review(buyer: Staff, now: Now, tender_id: Text, answer: NewAnswer) {
  (db, user) = (database.state(), User.of_staff(buyer))
  check_open(db, user, now, tender_id)
  check_correction(db, tender_id, answer)
  check_wording(db, database.members(), user, tender_id, answer)
}

fn check_open(db: State, user: User, now: Moment, tender_id: Str) {
  tenders.check_not_closed(db, user, tender_id, now)
  if db.is_draft(tender_id) {
    fail calls.invalid("Invite the suppliers before you answer them.")
  }
}

fn check_correction(db: State, tender_id: Str, answer: NewAnswer) {
  number = answer.corrects else return
  earlier = db.answers.get((tender_id, number)) else fail calls.not_found("There's no such answer.")
  if db.answers.all().under(tender_id).values().any(other => other.corrects == number) {
    fail calls.invalid("Answer {number} has already been corrected. Read that correction first.")
  }

  if earlier.is_material and answer.weight is :minor {
    fail calls.invalid(
      "Bids may rest on answer {number}, so its correction is material too.",
      field: "weight",
    )
  }
}

fn check_wording(db: State, accounts: Members, user: User, tender_id: Str, answer: NewAnswer) {
  names = bidders_names(db, accounts, user, tender_id)
  private: List<Text> = access.questions(db, user, tender_id).map(asked => asked.question.text)
  public = public_texts(db, user, tender_id)
  for (field, text) in [("question", answer.question[..]), ("text", answer.text[..])] {
    if anonymity.first_named(text, names) is some(name) {
      fail calls.invalid(
        "This names {name}, which would tell the others who is bidding.",
        field: field,
      )
    }

    if private.any(asked => repeats(text, asked) and not public.any(it => repeats(it, asked))) {
      fail calls.invalid(
        "These are a supplier's own words, which could give it away. Reword them.",
        field: field,
      )
    }
  }

  // Any question can be reworded, but an answer may need a clause that a supplier has quoted too.
  if anonymity.copied_passage(answer.question, private, public) is some(passage) {
    fail calls.invalid(
      "These are a supplier's own words, which could give it away: “{passage}”. Reword them.",
      field: "question",
    )
  }
}

// Words that a supplier only quoted from these aren't private, and a correction may need them.
fn public_texts(db: State, user: User, tender_id: Str) -> List<Text> {
  tender = access.tender(db, user, tender_id)
  var texts: List<Text> = [tender.title, tender.description]
  for (_, answer) in access.answers(db, user, tender_id) {
    texts.push(answer.question)
    texts.push(answer.text)
  }

  texts
}

// Every name that an invited company has had, and its contacts' names and addresses.
fn bidders_names(db: State, accounts: Members, user: User, tender_id: Str) -> List<Name> {
  var names = List<Name>()
  for supplier_id in db.invited_to(tender_id) {
    supplier = access.supplier(db, user, supplier_id) else panic("a supplier is never removed")
    names.push(Name { kind: :company, text: supplier.name })
    for former in supplier.former_names {
      names.push(Name { kind: :former_company, text: former.name })
    }

    for contact_id in db.contacts_of(supplier_id) {
      names.push(Name { kind: :contact, text: account.name_of(db, contact_id) })
      if accounts.get(contact_id) is some(member) {
        names.push(Name { kind: :contact, text: member.name })
      }
    }
  }

  names
}
