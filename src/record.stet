// A tender's history as a spreadsheet. The buyers' says who asked what, so it's not for suppliers.
// Each of those gets one of its own, whose lines are worded by the same functions.
import calls
import csv
import server/backend { Staff, User }
import server/saved_state
import ../share/closing
import ./access { Colleague }
import ./acknowledgments
import ./questions { Status }
import ./state { Answer, Document, DocumentChange, State, Tender, database }
import ./swiss_time

data Event {
  at: Moment,
  what: Text,
  supplier: Text = "",
  person: Text = "",
  text: Text = "",
  outcome: Text = "",
}

// ## The buyers' record

// Returns CSV text, with the oldest event first.
export query sheet(buyer: Staff, db: State, tender_id: Text) -> Text {
  var writer = csv.Writer.for_people(',')
  writer.write_row(["Swiss time", "Event", "Supplier", "Person", "Text", "Outcome"])
  for event in all_events(db, User.of_staff(buyer), tender_id) {
    Event { at, what, supplier, person, text, outcome } = event
    writer.write_row([swiss_time.date_and_time(at), what, supplier, person, text, outcome])
  }

  for_excel(writer)
}

fn all_events(db: State, user: User, tender_id: Text) -> List<Event> {
  (tender, answers) = (access.tender(db, user, tender_id), access.answers(db, user, tender_id))
  asked = questions.listed(db, user, [], tender_id).map(question => Event {
    ..asking(question.asked_at, question.asker, question.text, question.status),
    supplier: question.supplier else panic("a supplier is never removed"),
  })

  // A draft's documents go out with its first invitation.
  opened_at = db.invitations.all().under(tender_id).values().min()
  sent: List<Event> = if opened_at is some(at) { of_documents(tender, answers, at) } else { [] }
  events = asked + published(tender, answers) + by_bidders(db, user, tender_id) + sent
  events.sorted_by(event => event.at)
}

// Each bidder's invitation and acknowledgments.
fn by_bidders(db: State, user: User, tender_id: Text) -> List<Event> {
  var events = List<Event>()
  for (id, supplier) in access.bidders(db, user, tender_id) {
    invited_at = db.invitations.get((tender_id, id)) else never
    events.push(Event { ..inviting(invited_at), supplier })
    for receipt in acknowledgments.receipts(db, user, [], tender_id, id) {
      events.push(Event { ..acknowledging(receipt.at, receipt.name, receipt.number), supplier })
    }
  }

  events
}

// ## A supplier's record

// Returns CSV text, with the oldest event first. All of a company's contacts get the same.
export query own(user: User, tender_id: Text) -> Text {
  // The reply or the refusal is just what src/secrecy.stet is about.
  claim any saved_state.Database<State>.state(_) returned saved {
    any saved_state.Database<State>.members(_) returned accounts {
      team = access.colleagues(saved, accounts, user)
      if succeeds {
        own_sheet(saved, user, team, tender_id) returns reply and result == reply
      } else {
        fails calls.CallError(refusal)
          and own_sheet(saved, user, team, tender_id) fails expected
          and refusal == expected
      }
    }
  }

  db = database.state()
  own_sheet(db, user, access.colleagues(db, database.members(), user), tender_id)
}

pub fn own_sheet(db: State, user: User, team: [Colleague], tender_id: Str) -> Text {
  own_csv(own_events(db, user, team, tender_id))
}

fn own_csv(events: [Event]) -> Text {
  var writer = csv.Writer.for_people(',')
  writer.write_row(["Swiss time", "Event", "Person", "Text", "Outcome"])
  for Event { at, what, person, text, outcome, .. } in events {
    writer.write_row([swiss_time.date_and_time(at), what, person, text, outcome])
  }

  for_excel(writer)
}

fn own_events(db: State, user: User, team: [Colleague], tender_id: Str) -> List<Event> {
  supplier_id = access.bidding_for(db, user, tender_id)
  (tender, answers) = (access.tender(db, user, tender_id), access.answers(db, user, tender_id))

  // This dates the draft's documents too. The first invitation's time would give a rival away.
  invited_at = db.invitations.get((tender_id, supplier_id)) else never
  asked = access.questions(db, user, tender_id).map(it => {
    question = it.question
    asking(
      question.asked_at,
      access.address(team, question.asker_id),
      question.text,
      question.status,
    )
  })

  acknowledged = access.acknowledgments(db, user, tender_id, supplier_id).map(((key, saved)) => {
    acknowledging(saved.at, access.address(team, saved.user_id), key.2)
  })

  events = asked
    + published(tender, answers)
    + [inviting(invited_at)]
    + acknowledged
    + of_documents(tender, answers, invited_at)
  events.sorted_by(event => event.at)
}

// ## What both have

// Excel needs this mark to show accents.
fn for_excel(take writer: csv.Writer) -> Text { "\u{feff}{writer.take_text()}" }

fn inviting(at: Moment) -> Event { Event { at, what: "Invited" } }

fn asking(at: Moment, person: Str, text: Str, status: Status) -> Event {
  Event { at, what: "Asked", person, text, outcome: outcome_of(status) }
}

fn outcome_of(status: Status) -> Text {
  match status {
    :waiting => "Not answered"
    :withdrawn => "Withdrawn"
    :set_aside => "Set aside"
    :answered(number) => "Answer {number}"
  }
}

fn acknowledging(at: Moment, person: Str, number: Int) -> Event {
  Event { at, what: "Acknowledged answer {number}", person }
}

fn published(tender: Tender, answers: [((Text, Int), Answer)]) -> List<Event> {
  var date = tender.original_closing, events = List<Event>()
  for ((_, number), answer) in answers {
    var what: Text = "Published answer {number}"
    if answer.is_material {
      what.add(", material")
      date = closing.closing_date(date, [swiss_time.date(answer.published_at)])
    }

    if answer.corrects is some(earlier) { what.add(", correcting answer {earlier}") }
    text: Text = "{answer.question}\n{answer.text}"
    events.push(Event { at: answer.published_at, what, text, outcome: "Closes {date}" })
  }

  events
}

// Each version that went out, and each withdrawal. The draft's went out at `sent_at`.
fn of_documents(tender: Tender, answers: [((Text, Int), Answer)], sent_at: Moment) -> List<Event> {
  sent = tender.documents.map(document => Event {
    at: sent_at,
    what: "Document sent with the terms",
    text: described(document),
  })

  sent + answers.flat_map(((key, answer)) => {
    answer.changes.map(change => revising(answer.published_at, key.1, change))
  })
}

fn revising(at: Moment, number: Int, change: DocumentChange) -> Event {
  (what, text): (Text, Text) = match change {
    :added(document) => ("Document added by answer {number}", described(document))
    :replaced(earlier, later) =>
      ("Document replaced by answer {number}", "{described(later)}\nIn place of {earlier.name}")
    :withdrawn(document) =>
      ("Document withdrawn by answer {number}", "{document.name}, version {document.version}")
  }

  Event { at, what, text }
}

fn described(document: Document) -> Text {
  size = document.file.blob.size.with_noun("byte", "bytes")
  "{document.name}, version {document.version}, {size}, SHA-256 {document.file.sha256}"
}
