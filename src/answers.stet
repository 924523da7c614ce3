// The public answers. An answer has no recipient, so every invited supplier reads the same list.
import calls { Uploads }
import time { Date }
import server/backend { After, Now, Staff, Tx, User }
import server/backend_uploads { SavedFile }
import server/members { Members }
import ../share/closing
import ../share/confirming
import ../share/dates
import ../share/file_rules
import ./access
import ./notices
import ./questions
import ./revisions { Change, NewChange }
import ./state { Answer, AnswerText, QuestionText, State, database }
import ./swiss_time
import ./tenders
import ./wording_check { Match }

pub data PublishedAnswer {
  key number: Int,
  question: QuestionText,
  text: AnswerText,
  is_material: Bool,
  published_at: Moment,
  corrects: Int?,
  changes: List<Change>,
}

fn PublishedAnswer.new(number: Int, answer: Answer) -> PublishedAnswer {
  Answer { question, text, is_material, published_at, corrects, changes } = answer
  PublishedAnswer {
    number,
    question,
    text,
    is_material,
    published_at,
    corrects,
    changes: changes.map(revisions.shown),
  }
}

// The oldest comes first.
export query list(user: User, db: State, tender_id: Text) -> List<PublishedAnswer> {
  claim succeeds == access.takes_part(db, user, tender_id)
  claim if succeeds {
    every shown in result {
      db.answers.row((tender_id, shown.number)) is some(saved)
        and shown.changes == saved.changes.map(revisions.shown)
        and saved == (Answer {
          question: shown.question,
          text: shown.text,
          is_material: shown.is_material,
          published_at: shown.published_at,
          corrects: shown.corrects,
          changes: saved.changes,
        })
    }
  }

  claim if succeeds {
    every number: Int {
      if db.answers.row((tender_id, number)) is not none {
        result.map(shown => shown.number).has(number)
      }
    }
  }

  access.answers(db, user, tender_id).map(row => PublishedAnswer(row.number, row.answer))
}

// This isn't a Bool, so that a form has no default and the buyer has to decide.
pub type Weight = material | minor

// `question_ids` are the private questions that it settles. There may be several, or none.
pub data NewAnswer {
  question: QuestionText,
  text: AnswerText,
  weight: Weight,
  question_ids: List<Text> = [],
  corrects: Int? = none,
}

// What a buyer is shown before an answer goes out.
pub data Review { matches: List<Match>, old_closing: Date, new_closing: Date }

// Returns the answer's number. `accepted` and `new_closing` are what the buyer has confirmed, and
// `uploads` has the bytes of each new file in `changes`.
export mutation publish(
  _: Staff,
  tender_id: Text,
  accepted: List<Match>,
  new_closing: Date,
  changes: List<NewChange>,
  uploads: Uploads<file_rules.most_changes, file_rules.most_bytes>,
  answer: NewAnswer,
) -> After<Publication, Int> {
  claim succeeds and identical(result, After<Publication, Int>(Publication {
    tender_id,
    accepted,
    new_closing,
    changes,
    uploads,
    answer,
  }))

  After(Publication { tender_id, accepted, new_closing, changes, uploads, answer })
}

data Publication {
  tender_id: Text,
  accepted: List<Match>,
  new_closing: Date,
  changes: List<NewChange>,
  uploads: Uploads<file_rules.most_changes, file_rules.most_bytes>,
  answer: NewAnswer,
}

// The answer and its files are saved in this one change. If it's refused, they're deleted.
Publication is backend_uploads.Change {
  fn save(self, buyer: Staff, edit db: State, edit tx: Tx, files: [SavedFile]) -> Int {
    claim if succeeds {
      db.answers.row((@tender_id, result)) is some(saved)
        and saved.question == @answer.question
        and saved.text == @answer.text
        and saved.is_material == (@answer.weight is not :minor)
    }

    // It has each change that was asked for, and those only end versions that were current.
    claim if succeeds {
      db.answers.row((@tender_id, result)) is some(saved)
        and saved.changes.size == @changes.size
        and (every i in 0..@changes.size { revisions.carries_out(saved.changes[i], @changes[i]) })
        and every change in saved.changes {
          if change is :replaced(earlier, _) | :withdrawn(earlier) {
            (old db).is_current(@tender_id, earlier)
          }
        }
    }

    claim if succeeds {
      wording_check.of_answer(
        old db,
        old tx.members,
        User.of_staff(buyer),
        @tender_id,
        @answer.question,
        @answer.text,
        @changes,
      ) returns matches and every found in matches { @accepted.has(found) }
    }

    // Bids close on the date that the buyer confirmed.
    claim if succeeds {
      every day: Date { (day > @new_closing) == db.is_too_late(@tender_id, day) }
    }

    user = User.of_staff(buyer)
    latest = reviewed(db, tx.members, user, tx.now, @tender_id, @changes, @answer)
    wording_check.check_accepted(latest.matches, @accepted)
    if latest.new_closing != @new_closing {
      fail calls.invalid(
        "Bids would now close on {dates.long(latest.new_closing)}. Confirm that first."
      ).with_code(confirming.ask_again)
    }

    changes = revisions.to_save(access.documents(db, user, @tender_id), @changes, files, edit tx)
    number = db.answers.count_under(@tender_id) + 1
    questions.mark_answered(edit db, user, @tender_id, @answer.question_ids, number)
    db.answers.insert((@tender_id, number), Answer {
      question: @answer.question,
      text: @answer.text,
      is_material: @answer.weight is :material,
      published_at: tx.now,
      corrects: @answer.corrects,
      changes,
    })

    notices.announce_answer(db, edit tx, @tender_id, number)
    number
  }
}

// Lets a buyer hear of a slip before they're asked to confirm.
export query review(
  buyer: Staff,
  now: Now,
  tender_id: Text,
  changes: List<NewChange>,
  answer: NewAnswer,
) -> Review {
  reviewed(
    database.state(),
    database.members(),
    User.of_staff(buyer),
    now,
    tender_id,
    changes,
    answer,
  )
}

// Refuses an answer that can't be published, and otherwise returns what the buyer has to confirm.
fn reviewed(
  db: State,
  accounts: Members,
  user: User,
  now: Moment,
  tender_id: Str,
  changes: [NewChange],
  answer: NewAnswer,
) -> Review {
  check_open(db, user, now, tender_id)
  check_correction(db, tender_id, answer)
  revisions.check(access.documents(db, user, tender_id), changes, answer.weight is :material)
  old_closing = db.closing_date(tender_id)
  Review {
    matches: wording_check.of_answer(
      db, accounts, user, tender_id, answer.question, answer.text, changes,
    ),
    old_closing,
    new_closing: closing.after_answer(
      old_closing,
      swiss_time.date(now),
      answer.weight is :material,
    ),
  }
}

fn check_open(db: State, user: User, now: Moment, tender_id: Str) {
  tenders.check_not_closed(db, user, tender_id, now)
  if db.is_draft(tender_id) {
    fail calls.invalid("Invite the suppliers before you answer them.")
  }
}

fn check_correction(db: State, tender_id: Str, answer: NewAnswer) {
  number = answer.corrects else return
  earlier = db.answers.get((tender_id, number)) else fail calls.not_found("There's no such answer.")
  if db.answers.all().under(tender_id).values().any(other => other.corrects == number) {
    fail calls.invalid("Answer {number} has already been corrected. Read that correction first.")
  }

  if earlier.is_material and answer.weight is :minor {
    fail calls.invalid(
      "Bids may rest on answer {number}, so its correction is material too.",
      field: "weight",
    )
  }
}
