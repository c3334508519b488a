// Outgoing mail. README.md describes its settings.
import settings
import smtp
import server/config
import server/jobs
import server/mail

pub fn sender_from_settings() -> smtp.Address {
  settings.parsed("MAIL_FROM", text => smtp.Address.parse_international(text), "an email address")
    else fail config.invalid("MAIL_FROM", "it isn't set")
}

pub fn relay() -> mail.Relay {
  if settings.has("SMTP_LOGIN") { return mail.relay("SMTP").with_login_from_env("SMTP_LOGIN") }

  // Only a relay on this machine may go without TLS, and `relay_plain` fails for any other.
  mail.relay_plain("SMTP") catch _ { mail.relay("SMTP") }
}

// No outage is so long that a mail is dropped. Only one that the relay rejects is given up.
pub const retries: jobs.Options = jobs.Options { give_up: :not_ever, try_timeout: mail.try_timeout }

// Makes one try, for a job. Each try has the same `key`, so that a mailbox can hide a second copy.
pub fn send(
  key: Str,
  sender: smtp.Address,
  to: smtp.Address,
  subject: Str,
  text: Str,
  attachments: [smtp.Attachment] = [],
) {
  jobs.require_sent(mail.try_send(key, smtp.Mail {
    sender: smtp.Mailbox { name: "", address: sender },
    to: [smtp.Mailbox { name: "", address: to }],
    subject,
    text,
    attachments,
  }))
}
