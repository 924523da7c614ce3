// A tender's history as a spreadsheet. The buyers' says who asked what, so it's not for suppliers.
// Each of those gets one of its own, whose lines are worded by the same functions.
part record_claims

import calls
import csv
import server/backend { Staff, User }
import server/members { Members }
import server/saved_state
import ../share/closing
import ../share/endings { Ending }
import ./access { Asked, Colleague }
import ./acknowledgments
import ./questions { Status }
import ./state {
  Acknowledgment, Answer, Document, DocumentChange, NumberedAnswer, Question, State, Tender,
  database,
}
import ./swiss_time
import ./versions

data Event {
  at: Moment,
  what: Text,
  supplier: Text = "",
  person: Text = "",
  text: Text = "",
  outcome: Text = "",
}

// ## The buyers' record

// Returns CSV text, with the oldest event first.
export query sheet(buyer: Staff, db: State, tender_id: Text) -> Text {
  var writer = csv.Writer.for_people(',')
  writer.write_row(["Swiss time", "Event", "Supplier", "Person", "Text", "Outcome"])
  for event in all_events(db, User.of_staff(buyer), tender_id) {
    Event { at, what, supplier, person, text, outcome } = event
    writer.write_row([swiss_time.date_and_time(at), what, supplier, person, text, outcome])
  }

  for_excel(writer)
}

fn all_events(db: State, user: User, tender_id: Text) -> List<Event> {
  claim if succeeds and not db.is_draft(tender_id) {
    every version: Document {
      if db.has_version(tender_id, version) {
        any event in result {
          tells_of_version(event, version) and tells_how_it_stands(event, db, tender_id, version)
        }
      }
    }
  }

  (tender, answers) = (access.tender(db, user, tender_id), access.answers(db, user, tender_id))
  asked = questions.listed(db, user, [], tender_id).map(question => Event {
    ..asking(question.asked_at, question.asker, question.text, question.status),
    supplier: question.supplier else panic("a supplier is never removed"),
  })

  // A draft's documents go out with its first invitation.
  opened_at = db.invitations.all().under(tender_id).values().min()
  prove db.is_draft(tender_id) or opened_at is not none
  sent: List<Event> = if opened_at is some(at) { of_documents(tender, answers, at) } else { [] }
  events = asked + published(tender, answers) + by_bidders(db, user, tender_id) + sent
  prove every version: Document {
    if opened_at is not none and db.has_version(tender_id, version) {
      any event in events { is_line_for(event, version, answers) }
    }
  }

  oldest_first(events)
}

// Each bidder's invitation and acknowledgments.
fn by_bidders(db: State, user: User, tender_id: Text) -> List<Event> {
  var events = List<Event>()
  for (id, supplier) in access.bidders(db, user, tender_id) {
    invited_at = db.invitations.get((tender_id, id)) else never
    events.push(Event { ..inviting(invited_at), supplier })
    for receipt in acknowledgments.receipts(db, user, [], tender_id, id) {
      events.push(Event { ..acknowledging(receipt.at, receipt.person, receipt.number), supplier })
    }
  }

  events
}

// ## A supplier's record

// Returns CSV text, with the oldest event first. All of a company's contacts get the same.
export query own(user: User, tender_id: Text) -> Text {
  // The reply or the refusal is just what src/secrecy.stet is about.
  claim any saved_state.Database<State>.state(_) returned saved {
    any saved_state.Database<State>.members(_) returned accounts {
      team = access.colleagues(saved, accounts, user)
      if succeeds {
        own_sheet(saved, user, team, tender_id) returns reply and result == reply
      } else {
        fails calls.CallError(refusal)
          and own_sheet(saved, user, team, tender_id) fails expected
          and refusal == expected
      }
    }
  }

  db = database.state()
  own_sheet(db, user, access.colleagues(db, database.members(), user), tender_id)
}

pub fn own_sheet(db: State, user: User, team: [Colleague], tender_id: Str) -> Text {
  claim succeeds == (access.takes_part(db, user, tender_id) and not access.buys(user))

  // A tender that the user isn't invited to gets the refusal that a missing one does.
  claim if not access.takes_part(db, user, tender_id) {
    fails calls.CallError(refusal)
      and refusal == calls.not_found("There's no such tender, or you haven't been invited to it.")
  }

  own_csv(own_events(db, user, team, tender_id))
}

fn own_csv(events: [Event]) -> Text {
  var writer = csv.Writer.for_people(',')
  writer.write_row(["Swiss time", "Event", "Person", "Text", "Outcome"])
  for Event { at, what, person, text, outcome, .. } in events {
    writer.write_row([swiss_time.date_and_time(at), what, person, text, outcome])
  }

  for_excel(writer)
}

fn own_events(db: State, user: User, team: [Colleague], tender_id: Str) -> List<Event> {
  claim if succeeds {
    every i in 1..result.size { result[i - 1].at <= result[i].at }
  }

  claim if succeeds {
    every number: Int {
      if db.answers.row((tender_id, number)) is some(answer) {
        any event in result { tells_of_answer(event, number, answer) }
      }
    }
  }

  claim if succeeds {
    every version: Document {
      if db.has_version(tender_id, version) {
        any event in result {
          tells_of_version(event, version) and tells_how_it_stands(event, db, tender_id, version)
        }
      }
    }
  }

  // Each of the supplier's questions and acknowledgments has one line, and no other has any.
  claim if succeeds {
    db.contacts.row(user.id) is some(employer)
      and is_permutation(
        result.filter(is_suppliers_act),
        acts(
          team,
          access.questions(db, user, tender_id),
          access.acknowledgments(db, user, tender_id, employer),
        ),
      )
  }

  supplier_id = access.bidding_for(db, user, tender_id)
  merged(
    access.tender(db, user, tender_id),
    access.answers(db, user, tender_id),
    db.invitations.get((tender_id, supplier_id)) else never,
    acts(
      team,
      access.questions(db, user, tender_id),
      access.acknowledgments(db, user, tender_id, supplier_id),
    ),
  )
}

// The draft's documents are dated by the supplier's own invitation. The time of the first one would
// give a rival away.
fn merged(
  tender: Tender,
  answers: [NumberedAnswer],
  invited_at: Moment,
  own_acts: [Event],
) -> List<Event> {
  claim every i in 1..result.size { result[i - 1].at <= result[i].at }
  claim every row in answers {
    any event in result { tells_of_answer(event, row.number, row.answer) }
  }

  claim every version: Document {
    if tender.documents.has(version) or any row in answers { row.answer.brings(version) } {
      any event in result { is_line_for(event, version, answers) }
    }
  }

  claim if own_acts.all(is_suppliers_act) {
    is_permutation(result.filter(is_suppliers_act), own_acts)
  }

  told =
    [inviting(invited_at)] + published(tender, answers) + of_documents(tender, answers, invited_at)
  proof filter_none(told, is_suppliers_act)
  proof filter_join(told, own_acts, is_suppliers_act)
  prove every row in answers {
    any event in told { tells_of_answer(event, row.number, row.answer) }
  }

  oldest_first(told + own_acts)
}

// A line for each of a supplier's questions, and then one for each of its acknowledgments.
fn acts(
  team: [Colleague],
  asked: [Asked],
  receipts: [((Text, Text, Int), Acknowledgment)],
) -> List<Event> {
  claim result.size == asked.size + receipts.size and result.all(is_suppliers_act)
  claim every i, it in asked { tells_of_question(result[i], team, it.question) }
  claim every i, row in receipts {
    tells_of_acknowledgment(result[asked.size + i], team, row.0.2, row.1)
  }

  asked_lines = asked.map(it => {
    Question { text, asker_id, asked_at, status } = it.question
    asking(asked_at, access.address(team, asker_id), text, status)
  })

  asked_lines + receipts.map(
    ((key, saved)) => acknowledging(saved.at, access.address(team, saved.user_id), key.2)
  )
}

// ## What both have

fn oldest_first(events: [Event]) -> List<Event> {
  claim every i in 1..result.size { result[i - 1].at <= result[i].at }
  claim every event in events { result.has(event) }
  claim is_permutation(result.filter(is_suppliers_act), events.filter(is_suppliers_act))

  events.sorted_by(event => event.at)
}

// Excel needs this mark to show accents.
fn for_excel(take writer: csv.Writer) -> Text { "\u{feff}{writer.take_text()}" }

fn inviting(at: Moment) -> Event { Event { at, what: "Invited" } }

fn asking(at: Moment, person: Str, text: Str, status: Status) -> Event {
  Event { at, what: "Asked", person, text, outcome: outcome_of(status) }
}

fn outcome_of(status: Status) -> Text {
  match status {
    :waiting => "Not answered"
    :withdrawn => "Withdrawn"
    :set_aside => "Set aside"
    :answered(number) => "Answer {number}"
  }
}

fn acknowledging(at: Moment, person: Str, number: Int) -> Event {
  Event { at, what: "Acknowledged answer {number}", person }
}

fn published(tender: Tender, answers: [NumberedAnswer]) -> List<Event> {
  claim every row in answers {
    any event in result { tells_of_answer(event, row.number, row.answer) }
  }

  claim not result.any(is_suppliers_act)

  var date = tender.original_closing, events = List<Event>()
  for done, NumberedAnswer { number, answer } in answers {
    invariant events.size == done and not events.any(is_suppliers_act)
    invariant every i, event in events {
      tells_of_answer(event, answers[i].number, answers[i].answer)
    }

    var what: Text = "Published answer {number}"
    if answer.is_material {
      what.add(", material")
      date = closing.closing_date(date, [swiss_time.date(answer.published_at)])
    }

    if answer.corrects is some(earlier) { what.add(", correcting answer {earlier}") }
    text: Text = "{answer.question}\n{answer.text}"
    events.push(Event { at: answer.published_at, what, text, outcome: "Closes {date}" })
  }

  events
}

// Each version that went out, and each withdrawal. The draft's went out at `sent_at`.
fn of_documents(tender: Tender, answers: [NumberedAnswer], sent_at: Moment) -> List<Event> {
  claim every version: Document {
    if tender.documents.has(version) or any row in answers { row.answer.brings(version) } {
      any event in result { is_line_for(event, version, answers) }
    }
  }

  claim not result.any(is_suppliers_act)

  endings = versions.endings(answers)
  sent = tender.documents.map(document => Event {
    at: sent_at,
    what: "Document sent with the terms",
    text: described(document),
    outcome: ending_of(document, endings),
  })

  prove every version in tender.documents {
    any event in sent { is_line_for(event, version, answers) }
  }

  revised = answers.flat_map(row => {
    row.answer.changes.map(change => revising(row.answer.published_at, row.number, change, endings))
  })

  prove every version: Document {
    if any row in answers { row.answer.brings(version) } {
      any event in revised {
        tells_of_version(event, version) and event.outcome == ending_of(version, endings)
      }
    }
  }

  sent + revised
}

fn revising(at: Moment, number: Int, change: DocumentChange, endings: Map<Text, Ending>) -> Event {
  claim if change is :added(version) | :replaced(_, version) {
    tells_of_version(result, version) and result.outcome == ending_of(version, endings)
  }

  claim not is_suppliers_act(result)

  (what, text): (Text, Text) = match change {
    :added(document) => ("Document added by answer {number}", described(document))
    :replaced(earlier, later) =>
      ("Document replaced by answer {number}", "{described(later)}\nIn place of {earlier.name}")
    :withdrawn(document) =>
      ("Document withdrawn by answer {number}", "{document.name}, version {document.version}")
  }

  brought = change.brought() else return Event { at, what, text }
  Event { at, what, text, outcome: ending_of(brought, endings) }
}

fn ending_of(version: Document, endings: Map<Text, Ending>) -> Text {
  endings.get(version.id)?.label() else ""
}

fn described(document: Document) -> Text {
  size = document.file.blob.size.with_noun("byte", "bytes")
  "{document.name}, version {document.version}, {size}, SHA-256 {document.file.sha256}"
}
