// The mail about a tender. Each person gets a mail of their own, so that no header lists the
// bidders. It's queued in the change that causes it, so a crash can't leave anyone out.
import error
import json { Json }
import smtp
import server/backend { Tx }
import server/jobs
import server/mail
import server/members { Member }
import ./letters { Letter }
import ./mail_settings
import ./roles { Role }
import ./state { State, database }

pub type News = invited | asked | answered(number: Int) | catching_up

pub data Notice { user_id: Text, tender_id: Text, news: News }
Notice is Json { is_saved = true }

data Notices {}

Notices is jobs.Queue {
  name = "notices"
  Value = Notice
}

pub fn announce_invitation(db: State, edit tx: Tx, tender_id: Str, supplier_id: Str) {
  queue(edit tx, db.contacts_of(supplier_id), tender_id, :invited)
}

pub fn announce_question(edit tx: Tx, tender_id: Str) {
  buyers = tx.members.list().items.filter(member => member.role >= Role.buyer.rank())
  queue(edit tx, buyers.map(buyer => buyer.id), tender_id, :asked)
}

pub fn announce_answer(db: State, edit tx: Tx, tender_id: Str, number: Int) {
  queue(edit tx, bidders_contacts(db, tender_id), tender_id, :answered(number))
}

// For a contact who has just joined or been enabled again, and so may have missed some mail.
pub fn catch_up(db: State, edit tx: Tx, user_id: Str) {
  for tender_id in open_tenders(db, user_id, tx.now) {
    queue(edit tx, [user_id], tender_id, :catching_up)
  }
}

fn open_tenders(db: State, user_id: Str, now: Moment) -> List<Text> {
  claim every id: Text {
    result.has(id)
      == (db.tenders.row(id) is not none
        and works_for_bidder(db, id, user_id)
        and not db.has_closed(id, now))
  }

  supplier_id = db.contacts.get(user_id) else return []
  tender_ids = db.tenders.all().keys()
  tender_ids.filter(id => db.invitations.has((id, supplier_id)) and not db.has_closed(id, now))
}

fn bidders_contacts(db: State, tender_id: Str) -> List<Text> {
  claim every id in result { works_for_bidder(db, tender_id, id) }
  claim every id: Text {
    if works_for_bidder(db, tender_id, id) { result.has(id) }
  }

  db.invited_to(tender_id).flat_map(supplier_id => db.contacts_of(supplier_id))
}

spec fn works_for_bidder(db: State, tender_id: Str, user_id: Str) -> Bool {
  db.contacts.row(user_id) is some(own) and db.invitations.row((tender_id, own)) is not none
}

fn queue(edit tx: Tx, user_ids: [Text], tender_id: Str, news: News) {
  for user_id in user_ids {
    Notices {}.add(edit tx, user_id, Notice { user_id, tender_id, news })
  }
}

// Runs until the server stops. A mail that fails is tried again for three days. The queue's own
// time limit would drop a refused one at once, though a full mailbox is refused too.
pub fn send_queued() {
  Notices {}.run_calls(database, :one_peer, try_sending, options: jobs.Options {
    give_up: :not_ever,
  })
}

fn try_sending(job: jobs.Job<Notice>) {
  send(job.value) catch e {
    if Clock.now() - job.added_at > 72h { fail jobs.give_up(e) }
    fail e
  }
}

fn send(notice: Notice) {
  member = database.members().get(notice.user_id) else return
  if not member.disabled { send_to(member, notice) }
}

// Only this and the links to choose a password may use the mail transport (see main.stet).
pub fn send_to(member: Member, notice: Notice) {
  claim before mail.try_send(_, message) {
    not member.invited
      or (message.subject == letters.bare_subject and message.text == letters.bare_text)
  }

  address =
    smtp.Address.parse_international(member.name) else fail jobs.give_up(error.other("bad address"))
  mailer = mail_settings.mailer()
  Letter { subject, text } = if member.invited {
    Letter { subject: letters.bare_subject, text: letters.bare_text }
  } else {
    letters.letter_for(database.state(), notice, mail_settings.site_url())
  }

  message = smtp.Mail {
    sender: smtp.Mailbox { name: "", address: mailer.sender },
    to: [smtp.Mailbox { name: "", address }],
    subject,
    text,
  }

  with mail.Transport = mailer.relay { jobs.require_sent(mail.try_send("", message)) }
}
