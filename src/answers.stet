// The public answers. An answer has no recipient, so every invited supplier reads the same list.
import calls
import time { Date }
import server/backend { Staff, Tx, User }
import ./access
import ./questions
import ./state { Answer, AnswerText, QuestionText, State }
import ./swiss_time
import ./tenders

pub data PublishedAnswer {
  key number: Int,
  question: Text,
  text: Text,
  is_material: Bool,
  published_at: Moment,
  published_on: Date,  // in Switzerland
}

fn PublishedAnswer.new(number: Int, answer: Answer) -> PublishedAnswer {
  Answer { question, text, is_material, published_at } = answer
  published_on = swiss_time.date(published_at)
  PublishedAnswer { number, question, text, is_material, published_at, published_on }
}

// The oldest comes first.
export query list(user: User, db: State, tender_id: Text) -> List<PublishedAnswer> {
  access.answers(db, user, tender_id).map(((key, answer)) => PublishedAnswer(key.1, answer))
}

// This isn't a Bool, so that a form has no default and the buyer has to decide.
pub type Weight = material | minor

// `question_ids` are the private questions that it settles. There may be several, or none.
pub data NewAnswer {
  question: QuestionText,
  text: AnswerText,
  weight: Weight,
  question_ids: List<Text> = [],
}

// Returns the answer's number.
export mutation publish(
  buyer: Staff,
  edit db: State,
  edit tx: Tx,
  tender_id: Text,
  answer: NewAnswer,
) -> Int {
  user = User.of_staff(buyer)
  check_publishable(db, user, tx.now, tender_id)
  number = db.answers.count_under(tender_id) + 1
  for id in answer.question_ids {
    questions.change_status(edit db, user, tender_id, id, :waiting, :answered(number))
  }

  db.answers.insert((tender_id, number), Answer {
    question: answer.question,
    text: answer.text,
    is_material: answer.weight is :material,
    published_at: tx.now,
  })

  number
}

fn check_publishable(db: State, user: User, now: Moment, tender_id: Str) {
  tenders.check_not_closed(db, user, tender_id, now)
  if db.is_draft(tender_id) {
    fail calls.invalid("Invite the suppliers before you answer them.")
  }
}
