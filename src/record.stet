// A tender's whole history as a spreadsheet, for the buyers' files. It says who asked what, so it's
// not for suppliers.
import csv
import server/backend { Staff, User }
import ../share/closing
import ./access
import ./acknowledgments
import ./answers
import ./questions { Status }
import ./state { Document, State }
import ./swiss_time

data Event {
  at: Moment,
  what: Text,
  supplier: Text = "",
  person: Text = "",
  text: Text = "",
  outcome: Text = "",
}

// Returns CSV text, with the oldest event first.
export query sheet(buyer: Staff, db: State, tender_id: Text) -> Text {
  user = User.of_staff(buyer)
  events = asked(db, user, tender_id)
    + published(db, user, tender_id)
    + by_bidders(db, user, tender_id)
    + of_documents(db, user, tender_id)

  var writer = csv.Writer.for_people(',')
  writer.write_row(["Swiss time", "Event", "Supplier", "Person", "Text", "Outcome"])
  for Event { at, what, supplier, person, text, outcome } in events.sorted_by(event => event.at) {
    writer.write_row([swiss_time.date_and_time(at), what, supplier, person, text, outcome])
  }

  "\u{feff}{writer.take_text()}"  // Excel needs this mark to show accents.
}

fn asked(db: State, user: User, tender_id: Text) -> List<Event> {
  questions.listed(db, user, [], tender_id).map(question => Event {
    at: question.asked_at,
    what: "Asked",
    supplier: question.supplier else panic("a supplier is never removed"),
    person: question.asker,
    text: question.text,
    outcome: outcome_of(question.status),
  })
}

fn outcome_of(status: Status) -> Text {
  match status {
    :waiting => "Not answered"
    :withdrawn => "Withdrawn"
    :set_aside => "Set aside"
    :answered(number) => "Answer {number}"
  }
}

fn published(db: State, user: User, tender_id: Text) -> List<Event> {
  var date = access.tender(db, user, tender_id).original_closing, events = List<Event>()
  for answer in answers.list(user, db, tender_id) {
    var what: Text = "Published answer {answer.number}"
    if answer.is_material {
      what.add(", material")
      date = closing.closing_date(date, [swiss_time.date(answer.published_at)])
    }

    if answer.corrects is some(number) { what.add(", correcting answer {number}") }
    text: Text = "{answer.question}\n{answer.text}"
    events.push(Event { at: answer.published_at, what, text, outcome: "Closes {date}" })
  }

  events
}

// Each bidder's invitation and acknowledgments.
fn by_bidders(db: State, user: User, tender_id: Text) -> List<Event> {
  var events = List<Event>()
  for (id, supplier) in access.bidders(db, user, tender_id) {
    invited_at = db.invitations.get((tender_id, id)) else never
    events.push(Event { at: invited_at, what: "Invited", supplier })
    for receipt in acknowledgments.receipts(db, user, [], tender_id, id) {
      what: Text = "Acknowledged answer {receipt.number}"
      events.push(Event { at: receipt.at, what, supplier, person: receipt.name })
    }
  }

  events
}

// Each version that went out, and each withdrawal. A draft's go out with its first invitation.
fn of_documents(db: State, user: User, tender_id: Text) -> List<Event> {
  opened_at = db.invitations.all().under(tender_id).values().min() else return []
  var events = access.tender(db, user, tender_id).documents.map(document => Event {
    at: opened_at,
    what: "Document sent with the terms",
    text: described(document),
  })

  for ((_, number), answer) in access.answers(db, user, tender_id) {
    for change in answer.changes {
      (what, text): (Text, Text) = match change {
        :added(document) => ("Document added by answer {number}", described(document))
        :replaced(earlier, later) =>
          ("Document replaced by answer {number}", "{described(later)}\nIn place of {earlier.name}")
        :withdrawn(document) =>
          ("Document withdrawn by answer {number}", "{document.name}, version {document.version}")
      }

      events.push(Event { at: answer.published_at, what, text })
    }
  }

  events
}

fn described(document: Document) -> Text {
  size = document.file.blob.size.with_noun("byte", "bytes")
  "{document.name}, version {document.version}, {size}, SHA-256 {document.file.sha256}"
}
