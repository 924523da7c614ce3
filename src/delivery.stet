// Sends the mail that notices.stet has queued. Each person gets a mail of their own, so that no
// header lists the bidders.
import error
import smtp
import server/jobs { Queue }
import server/mail
import server/members { Member }
import ./letters { Letter }
import ./mail_settings
import ./notices { Notice, Notices }
import ./state { database }

// Runs until the server stops. A mail that fails is tried again for three days. The queue's own
// time limit would drop a refused one at once, though a full mailbox is refused too.
pub fn send_queued() {
  Notices {}.run_calls(database, :one_peer, try_sending, options: jobs.Options {
    give_up: :not_ever,
  })
}

fn try_sending(job: jobs.Job<Notice>) {
  send(job.value) catch e {
    if Clock.now() - job.added_at > 72h { fail jobs.give_up(e) }
    fail e
  }
}

fn send(notice: Notice) {
  member = database.members().get(notice.user_id) else return
  if not member.disabled { send_to(member, notice) }
}

// Only this and the links to choose a password may use the mail transport (see main.stet).
pub fn send_to(member: Member, notice: Notice) {
  claim before mail.try_send(_, message) {
    not member.invited
      or (message.subject == letters.bare_subject and message.text == letters.bare_text)
  }

  address =
    smtp.Address.parse_international(member.name) else fail jobs.give_up(error.other("bad address"))
  mailer = mail_settings.mailer()
  Letter { subject, text } = if member.invited {
    Letter { subject: letters.bare_subject, text: letters.bare_text }
  } else {
    letters.letter_for(database.state(), notice, mail_settings.site_url())
  }

  message = smtp.Mail {
    sender: smtp.Mailbox { name: "", address: mailer.sender },
    to: [smtp.Mailbox { name: "", address }],
    subject,
    text,
  }

  with mail.Transport = mailer.relay { jobs.require_sent(mail.try_send("", message)) }
}
