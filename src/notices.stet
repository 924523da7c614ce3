// The mail about a tender. Each person gets a mail of their own, so that no header lists the
// bidders. It's queued in the change that causes it, so a crash can't leave anyone out.
import error
import json { Json }
import smtp
import server/backend { Tx }
import server/jobs
import server/mail
import server/members { Member }
import ../share/dates
import ../share/endings { Ending }
import ./mail_settings
import ./roles { Role }
import ./state { Answer, database, DocumentChange, State, Tender }
import ./versions

type News = invited | asked | answered(number: Int) | catching_up

data Notice { user_id: Text, tender_id: Text, news: News }
Notice is Json { is_saved = true }

data Notices {}

Notices is jobs.Queue {
  name = "notices"
  Value = Notice
}

pub fn announce_invitation(db: State, edit tx: Tx, tender_id: Str, supplier_id: Str) {
  queue(edit tx, db.contacts_of(supplier_id), tender_id, :invited)
}

pub fn announce_question(edit tx: Tx, tender_id: Str) {
  buyers = tx.members.list().items.filter(member => member.role >= Role.buyer.rank())
  queue(edit tx, buyers.map(buyer => buyer.id), tender_id, :asked)
}

pub fn announce_answer(db: State, edit tx: Tx, tender_id: Str, number: Int) {
  queue(edit tx, bidders_contacts(db, tender_id), tender_id, :answered(number))
}

// For a contact who has just joined or been enabled again, and so may have missed some mail.
pub fn catch_up(db: State, edit tx: Tx, user_id: Str) {
  for tender_id in open_tenders(db, user_id, tx.now) {
    queue(edit tx, [user_id], tender_id, :catching_up)
  }
}

fn open_tenders(db: State, user_id: Str, now: Moment) -> List<Text> {
  claim every id: Text {
    result.has(id)
      == (db.tenders.row(id) is not none
        and works_for_bidder(db, id, user_id)
        and not db.has_closed(id, now))
  }

  supplier_id = db.contacts.get(user_id) else return []
  tender_ids = db.tenders.all().keys()
  tender_ids.filter(id => db.invitations.has((id, supplier_id)) and not db.has_closed(id, now))
}

fn bidders_contacts(db: State, tender_id: Str) -> List<Text> {
  claim every id in result { works_for_bidder(db, tender_id, id) }
  claim every id: Text {
    if works_for_bidder(db, tender_id, id) { result.has(id) }
  }

  db.invited_to(tender_id).flat_map(supplier_id => db.contacts_of(supplier_id))
}

spec fn works_for_bidder(db: State, tender_id: Str, user_id: Str) -> Bool {
  db.contacts.row(user_id) is some(own) and db.invitations.row((tender_id, own)) is not none
}

fn queue(edit tx: Tx, user_ids: [Text], tender_id: Str, news: News) {
  for user_id in user_ids {
    Notices {}.add(edit tx, user_id, Notice { user_id, tender_id, news })
  }
}

// Runs until the server stops. A mail that fails is tried again for three days. The queue's own
// time limit would drop a refused one at once, though a full mailbox is refused too.
pub fn send_queued() {
  Notices {}.run_calls(database, :one_peer, try_sending, options: jobs.Options {
    give_up: :not_ever,
  })
}

fn try_sending(job: jobs.Job<Notice>) {
  send(job.value) catch e {
    if Clock.now() - job.added_at > 72h { fail jobs.give_up(e) }
    fail e
  }
}

fn send(notice: Notice) {
  member = database.members().get(notice.user_id) else return
  if not member.disabled { send_to(member, notice) }
}

// All that an address is told until it has joined, since it may have been mistyped.
const bare_subject: Str = "There's news on our question board"

const bare_text: Str =
  "There's news for you. To read it, accept your invitation, or ask the buyer for a new link.\n"

// Only this and the links to choose a password may use the mail transport (see main.stet).
pub fn send_to(member: Member, notice: Notice) {
  claim before mail.try_send(_, message) {
    not member.invited or (message.subject == bare_subject and message.text == bare_text)
  }

  address =
    smtp.Address.parse_international(member.name) else fail jobs.give_up(error.other("bad address"))
  mailer = mail_settings.mailer()
  (subject, text): (Text, Text) = if member.invited {
    (bare_subject, bare_text)
  } else {
    wording(database.state(), notice, mail_settings.site_url())
  }

  message = smtp.Mail {
    sender: smtp.Mailbox { name: "", address: mailer.sender },
    to: [smtp.Mailbox { name: "", address }],
    subject,
    text,
  }

  with mail.Transport = mailer.relay { jobs.require_sent(mail.try_send("", message)) }
}

// Returns the subject and the text. A mail may have been held up, so they say how things stand now.
fn wording(db: State, notice: Notice, site_url: Href) -> (Text, Text) {
  // An answer that's been corrected is never passed off as current.
  claim if notice.news is :answered(number)
      and any later: Int { corrects(db, notice.tender_id, later, number) } {
    result.0.contains("(corrected)") and any later: Int {
      corrects(db, notice.tender_id, later, number)
        and result.1.starts_with("This has been corrected by answer {later}.\n")
    }
  }

  id = notice.tender_id
  tender = db.tenders.get(id) else panic("only a draft can be deleted")

  // A subject can't have a line break.
  title = tender.title.words().list().join(" ")
  board: Href = "{site_url}/tenders/{id}/answers"
  inbox: Href = "{site_url}/tenders/{id}/questions"
  ending = "Bids close at the end of {dates.long(db.closing_date(id))}, Swiss time.\n\n{board}\n"
  match notice.news {
    :invited => (
      "Invitation to bid: {title}",
      "You're invited to bid.\n\n{tender.description}{current_documents(db, id, tender)}\n\n{ending}",
    )
    :asked => ("New question: {title}", "A supplier has asked a question.\n\n{inbox}\n")
    :answered(number) => {
      answer = db.answers.get((id, number)) else panic("an answer is never removed")
      kind = if answer.is_material { "Material answer" } else { "Answer" }
      answers = db.answers_in(id)
      text: Text = "{answer_text(answer, versions.endings(answers))}\n\n{ending}"
      if answers.first_where(row => row.answer.corrects == number)?.number is some(later) {
        (
          "{kind} {number} (corrected): {title}",
          "This has been corrected by answer {later}.\n\n{text}",
        )
      } else {
        ("{kind} {number}: {title}", text)
      }
    }
    :catching_up => {
      so_far = db.answers.count_under(id).with_noun("answer", "answers")
      (
        "Open tender: {title}",
        "You're invited to bid for {title}. It has {so_far} so far.\n\n{ending}",
      )
    }
  }
}

spec fn corrects(db: State, tender_id: Str, later: Int, number: Int) -> Bool {
  db.answers.row((tender_id, later)) is some(answer) and answer.corrects == number
}

pub proof fn all_read_the_same(db: State, notice: Notice, other_id: Text, site_url: Href) {
  claim wording(db, notice, site_url)
    == wording(db, Notice { ..notice, user_id: other_id }, site_url)
}

fn answer_text(answer: Answer, endings: Map<Text, Ending>) -> Text {
  var text = "Question: {answer.question}\n\nAnswer: {answer.text}"
  lines: List<Text> = answer.changes.map(it => "{change_text(it)}{ending_note(it, endings)}")
  text.add(paragraph("Changes to the documents", lines))
  if answer.corrects is some(number) { text.add("\n\nThis corrects answer {number}.") }
  if answer.is_material {
    text.add("\n\nThis could change your bid. Please acknowledge it.")
  }

  text
}

fn current_documents(db: State, tender_id: Str, tender: Tender) -> Text {
  history = versions.history(tender, db.answers_in(tender_id))
  current = versions.current(versions.by_name(history))
  paragraph("Documents on the board", current.map(it => "{it.name}, version {it.version}"))
}

fn change_text(change: DocumentChange) -> Text {
  match change {
    :added(document) => "Adds {document.name}, version {document.version}"
    :replaced(earlier, later) =>
      "Replaces {earlier.name} with {later.name}, version {later.version}"
    :withdrawn(document) => "Withdraws {document.name}, version {document.version}"
  }
}

// Says if the version that a change brought is no longer current.
fn ending_note(change: DocumentChange, endings: Map<Text, Ending>) -> Text {
  brought = change.brought() else return ""
  ending = endings.get(brought.id) else return ""
  " ({brought.name} has been {ending.words()})"
}

fn paragraph(heading: Str, lines: [Text]) -> Text {
  if lines.is_empty() { "" } else { "\n\n{heading}:\n- {lines.join("\n- ")}" }
}
