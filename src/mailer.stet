// The relay and the sender of all the service's mail.
import settings
import smtp
import server/jobs
import server/mail

pub type Mailer { relay: mail.Relay, sender: smtp.Address }

pub fn from_settings() -> Mailer {
  sender = settings.parsed("MAIL_FROM", smtp.Address.parse, "an email address")
    else fail settings.invalid("MAIL_FROM", "it isn't set")
  var relay = mail.relay("SMTP")
  if settings.has("SMTP_LOGIN") { relay = relay.with_login_from_env("SMTP_LOGIN") }
  Mailer { relay, sender }
}

// Makes one try, for a job that's tried again if it fails.
pub fn Mailer.send(self, to: smtp.Address, subject: Str, text: Str) {
  email = smtp.Mail {
    sender: smtp.Mailbox { name: "Cellar Forecaster", address: @sender },
    to: [smtp.Mailbox { name: "", address: to }],
    subject,
    text,
  }

  // There's no key, since a later try may have different words, which a mailbox mustn't hide.
  jobs.require_sent(mail.try_send_smtp(@relay, "", email))
}
