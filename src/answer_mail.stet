// Tells a family that their answer is ready. The answer itself stays behind their password.
import error
import smtp
import server/jobs
import server/mail
import server/saved_state { Tx }
import ./mail_settings { Mailer }
import ./state { database }

// Each job holds an inquiry's number.
data AnswerMails {}

AnswerMails is jobs.Queue { name = "answer_mails" }

// Call this in the change that saves the answer, so that a crash can't lose the mail.
pub fn queue(edit tx: Tx, family_id: Str, number: Int) {
  AnswerMails {}.add(edit tx, family_id, "{number}")
}

// Runs until the server stops. If the settings are wrong, account_mail logs that, and the mail
// waits for a start with better ones.
pub fn send_queued() {
  (mailer, site_url) = (mail_settings.mailer(), mail_settings.site_url()) catch _ { return }
  AnswerMails {}.run_calls(database, :one_peer, job => send(mailer, site_url, job))
}

fn send(mailer: Mailer, site_url: Href, job: jobs.Job<Text>) {
  number = job.value.to_int() else panic("`queue` saves a number")
  family = database.members().get(database.state().family_id(number)) else return
  if family.disabled { return }
  address = smtp.Address.parse_international(family.name)
    else fail jobs.give_up(error.other("the family's address can't be mailed"))

  link: Href = "{site_url}/inquiries/{number}"
  message = smtp.Mail {
    sender: smtp.Mailbox { name: "Headstone Desk", address: mailer.sender },
    to: [smtp.Mailbox { name: "", address }],
    subject: "Inquiry no. {number} has been answered",
    text: "An editor has answered your inquiry about a grave. You can read the answer here:\n\n{link}\n",
  }

  jobs.require_sent(mail.try_send_smtp(mailer.relay, job.idempotency_key, message))
}
