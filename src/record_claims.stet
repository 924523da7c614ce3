// What a line has to say, for the claims about the buyers' record and a supplier's. The last claim
// compares the records that two contacts get.
part of record

spec fn tells_of_answer(event: Event, number: Int, answer: Answer) -> Bool {
  opaque

  event.at == answer.published_at
    and event.what.starts_with("Published answer {number}")
    and event.text == "{answer.question}\n{answer.text}"
}

spec fn tells_of_version(event: Event, version: Document) -> Bool {
  opaque

  event.text.starts_with("{version.name}, version {version.version}, ")
    and event.text.contains("SHA-256 {version.file.sha256}")
}

// The Outcome is empty while the version is current, and then says which answer ended it, and how.
spec fn tells_how_it_stands(event: Event, db: State, tender_id: Str, version: Document) -> Bool {
  if not db.has_ended(tender_id, version.id) { return event.outcome == "" }
  any number: Int {
    db.answers.row((tender_id, number)) is some(answer)
      and tells_of_ending(event.outcome, number, answer, version.id)
  }
}

// Both of those, for code that only has a list of the answers.
spec fn is_line_for(event: Event, version: Document, answers: [NumberedAnswer]) -> Bool {
  tells_of_version(event, version)
    and if any row in answers { row.answer.ends(version.id) } {
      any row in answers {
        tells_of_ending(event.outcome, row.number, row.answer, version.id)
      }
    } else {
      event.outcome == ""
    }
}

spec fn tells_of_ending(outcome: Str, number: Int, answer: Answer, id: Str) -> Bool {
  any change in answer.changes {
    change.ends(id)
      and outcome
        == if change is :withdrawn(_) {
          "Withdrawn by answer {number}"
        } else {
          "Replaced by answer {number}"
        }
  }
}

spec fn tells_of_question(event: Event, team: [Colleague], question: Question) -> Bool {
  event.at == question.asked_at
    and event.what == "Asked"
    and event.text == question.text
    and is_by(event, team, question.asker_id)
}

spec fn tells_of_acknowledgment(
  event: Event,
  team: [Colleague],
  number: Int,
  saved: Acknowledgment,
) -> Bool {
  event.at == saved.at
    and event.what == "Acknowledged answer {number}"
    and is_by(event, team, saved.user_id)
}

spec fn is_by(event: Event, team: [Colleague], id: Str) -> Bool {
  any colleague in team { colleague.id == id and event.person == colleague.email }
}

spec fn is_suppliers_act(event: Event) -> Bool {
  opaque

  event.what == "Asked" or event.what.starts_with("Acknowledged")
}

// The file gets passed around, so nothing in it depends on which contact downloaded it.
pub proof fn colleagues_get_the_same(db: State, accounts: Members, a: User, b: User, id: Text) {
  require db.contacts.row(a.id) == db.contacts.row(b.id)
  claim if own_sheet(db, a, access.colleagues(db, accounts, a), id) returns first
      and own_sheet(db, b, access.colleagues(db, accounts, b), id) returns second {
    first == second
  }

  same_members_sorted(
    access.colleagues(db, accounts, a),
    access.colleagues(db, accounts, b),
    (p, q) => p.id < q.id,
  )
  if access.answers(db, a, id) returns x and access.answers(db, b, id) returns y {
    same_members_sorted(x, y, (p, q) => p.number < q.number)
  }

  if db.contacts.row(a.id) is some(employer) and not access.buys(a) and not access.buys(b) {
    if access.questions(db, a, id) returns x and access.questions(db, b, id) returns y {
      same_members_sorted(x, y, (p, q) => p.id < q.id)
    }

    same_members_sorted(
      access.acknowledgments(db, a, id, employer),
      access.acknowledgments(db, b, id, employer),
      (p, q) => p.0.2 < q.0.2,
    )
  }
}
