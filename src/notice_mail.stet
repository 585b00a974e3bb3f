// Mails each notice. A letter is saved in the change that causes it, so a crash can't lose one.
import error
import json { Json }
import smtp
import server/jobs
import server/mail
import ./access
import ./mail_settings
import ./state { database }

pub data Letter { to: Text, text: Text, written: Moment }

pub Letter is Json { is_saved = true }

pub data Letters {}

pub Letters is jobs.Queue {
  name = "letters"
  Value = Letter
}

// After a long outage, news of a load would only mislead.
const worth_sending_for = 2h

pub fn send_letters() { Letters {}.run_calls(database, :one_peer, send) }

fn send(job: jobs.Job<Letter>) {
  letter = job.value
  if Clock.now() - letter.written > worth_sending_for { return }

  // They may have left, or turned mail off, while this waited.
  member = database.members().by_name(letter.to) else return
  if not access.gets_mail(database.state(), member) { return }

  // A server with no mail settings has said so as it started, and notices still show on the page.
  (mailer, site_url) = (mail_settings.mailer(), mail_settings.site_url()) catch _ { return }
  address =
    smtp.Address.parse_international(letter.to) else fail jobs.give_up(error.other("bad address"))
  (board, settings): (Href, Href) = ("{site_url}/", "{site_url}/updates")
  message = smtp.Mail {
    sender: smtp.Mailbox { name: "Laundry room", address: mailer.sender },
    to: [smtp.Mailbox { name: "", address }],
    subject: letter.text.words().list().join(" "),
    text: "{letter.text}\n\nSee the board: {board}\nTurn these emails off: {settings}\n",
  }

  jobs.require_sent(mail.try_send_smtp(mailer.relay, job.idempotency_key, message))
}
