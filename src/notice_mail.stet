// The queue that mails notices, and tries again if the relay is down.
import error
import json { Json }
import smtp
import server/backend { Tx }
import server/jobs
import server/mail
import server/members
import ./mail_settings { Mailer }
import ./rows { Progress }
import ./state { database, State }

// `company_id` is the company whose business this is, and the mail links to the score. Mail can be
// late and out of order, so one that says how an open request stands is only sent while that's so.
pub data Message {
  company_id: Text,
  score_id: Text,
  subject: Text,
  text: Text,
  only_while: Progress? = none,
}

pub Message is Json { is_saved = true }

data Notice { user_id: Text, message: Message }

Notice is Json { is_saved = true }

data Notices {}

Notices is jobs.Queue {
  name = "notices"
  Value = Notice
}

pub fn queue(edit tx: Tx, user_id: Str, message: Message) {
  Notices {}.add(edit tx, user_id, Notice { user_id, message })
}

// Runs until the server stops. If the settings are wrong, account_mail.stet logs that.
pub fn send_notices() {
  (mailer, site_url) = (mail_settings.mailer(), mail_settings.site_url()) catch _ { return }
  Notices {}.run_calls(database, :one_peer, job => send(mailer, site_url, job))
}

fn send(mailer: Mailer, site_url: Href, job: jobs.Job<Notice>) {
  // A notice goes to one address, which is that of the member who has just been found to be due it.
  claim before mail.try_send_smtp(_, _, sent) {
    last is_still_due(_, reader, due) returned true
      and due.company_id == job.value.message.company_id
      and last smtp.Address.parse_international(name) returned some(address)
      and name == reader.name
      and sent.to.size == 1
      and sent.to[0].address == address
  }

  Notice { user_id, message } = job.value
  member = database.members().get(user_id) else return
  if not is_still_due(database.state(), member, message) { return }

  address = smtp.Address.parse_international(member.name)
    else fail jobs.give_up(error.other("a member's address can't be mailed"))
  link: Href = "{site_url}/scores/{message.score_id}"
  email = smtp.Mail {
    sender: smtp.Mailbox { name: "Latecomers", address: mailer.sender },
    to: [smtp.Mailbox { name: "", address }],
    subject: message.subject,
    text: "{message.text}\n\n{link}\n",
  }

  jobs.require_sent(mail.try_send_smtp(mailer.relay, job.idempotency_key, email))
}

fn is_still_due(db: State, member: members.Member, message: Message) -> Bool {
  claim if result { db.is_party_to(member, message.company_id) }

  if not db.may_be_told_about(member, message.company_id) { return false }
  progress = message.only_while else return true
  db.progress_of((message.company_id, message.score_id)) == progress
}
