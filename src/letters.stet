// What each mail about a tender says. A mail may have been held up, so it's written as it's sent,
// and says how things stand then.
import ../share/dates
import ../share/endings { Ending }
import ./notices { Notice }
import ./state { Answer, DocumentChange, NumberedAnswer, State, Tender }
import ./versions

pub data Letter { subject: Text, text: Text }

// All that an address is told until it has joined, since it may have been mistyped.
pub const bare_subject: Str = "There's news on our question board"

pub const bare_text: Str =
  "There's news for you. To read it, accept your invitation, or ask the buyer for a new link.\n"

// For someone who has joined.
pub fn letter_for(db: State, notice: Notice, site_url: Href) -> Letter {
  // An answer that's been corrected is never passed off as current.
  claim if notice.news is :answered(number)
      and any later: Int { corrects(db, notice.tender_id, later, number) } {
    result.subject.contains("(corrected)") and any later: Int {
      corrects(db, notice.tender_id, later, number)
        and result.text.starts_with("This has been corrected by answer {later}.\n")
    }
  }

  id = notice.tender_id
  tender = db.tenders.get(id) else panic("only a draft can be deleted")

  // A subject can't have a line break.
  title = tender.title.words().list().join(" ")
  board: Href = "{site_url}/tenders/{id}/answers"
  inbox: Href = "{site_url}/tenders/{id}/questions"
  footer = "Bids close at the end of {dates.long(db.closing_date(id))}, Swiss time.\n\n{board}\n"
  match notice.news {
    :invited => Letter {
      subject: "Invitation to bid: {title}",
      text: "{invitation_text(tender, db.answers_in(id))}\n\n{footer}",
    }
    :asked => Letter {
      subject: "New question: {title}",
      text: "A supplier has asked a question.\n\n{inbox}\n",
    }
    :answered(number) => answer_letter(db.answers_in(id), number, title, footer)
    :catching_up => {
      so_far = db.answers.count_under(id).with_noun("answer", "answers")
      Letter {
        subject: "Open tender: {title}",
        text: "You're invited to bid for {title}. It has {so_far} so far.\n\n{footer}",
      }
    }
  }
}

spec fn corrects(db: State, tender_id: Str, later: Int, number: Int) -> Bool {
  db.answers.row((tender_id, later)) is some(answer) and answer.corrects == number
}

pub proof fn all_read_the_same(db: State, notice: Notice, other_id: Text, site_url: Href) {
  claim letter_for(db, notice, site_url)
    == letter_for(db, Notice { ..notice, user_id: other_id }, site_url)
}

fn invitation_text(tender: Tender, answers: [NumberedAnswer]) -> Text {
  current = versions.current(versions.by_name(versions.history(tender, answers)))
  lines: List<Text> = current.map(it => "{it.name}, version {it.version}")
  "You're invited to bid.\n\n{tender.description}{paragraph("Documents on the board", lines)}"
}

// ## An answer

fn answer_letter(answers: [NumberedAnswer], number: Int, title: Str, footer: Str) -> Letter {
  claim if any row in answers { row.answer.corrects == number } {
    result.subject.contains("(corrected)") and any row in answers {
      row.answer.corrects == number
        and result.text.starts_with("This has been corrected by answer {row.number}.\n")
    }
  }

  answer = answers.first_where(row => row.number == number)?.answer
    else panic("an answer is never removed")
  kind = if answer.is_material { "Material answer" } else { "Answer" }
  (mark, first_line) = correction_notes(answers, number)
  Letter {
    subject: "{kind} {number}{mark}: {title}",
    text: "{first_line}{answer_text(answer, versions.endings(answers))}\n\n{footer}",
  }
}

// What the subject and the text say if the answer has been corrected since. Otherwise it's nothing.
fn correction_notes(answers: [NumberedAnswer], number: Int) -> (Text, Text) {
  later = answers.first_where(row => row.answer.corrects == number)?.number else return ("", "")
  (" (corrected)", "This has been corrected by answer {later}.\n\n")
}

fn answer_text(answer: Answer, endings: Map<Text, Ending>) -> Text {
  var text = "Question: {answer.question}\n\nAnswer: {answer.text}"
  lines: List<Text> = answer.changes.map(it => "{change_text(it)}{ending_note(it, endings)}")
  text.add(paragraph("Changes to the documents", lines))
  if answer.corrects is some(number) { text.add("\n\nThis corrects answer {number}.") }
  if answer.is_material {
    text.add("\n\nThis could change your bid. Please acknowledge it.")
  }

  text
}

fn change_text(change: DocumentChange) -> Text {
  match change {
    :added(document) => "Adds {document.name}, version {document.version}"
    :replaced(earlier, later) =>
      "Replaces {earlier.name} with {later.name}, version {later.version}"
    :withdrawn(document) => "Withdraws {document.name}, version {document.version}"
  }
}

// Says if the version that a change brought is no longer current.
fn ending_note(change: DocumentChange, endings: Map<Text, Ending>) -> Text {
  brought = change.brought() else return ""
  ending = endings.get(brought.id) else return ""
  " ({brought.name} has been {ending.words()})"
}

fn paragraph(heading: Str, lines: [Text]) -> Text {
  if lines.is_empty() { "" } else { "\n\n{heading}:\n- {lines.join("\n- ")}" }
}
