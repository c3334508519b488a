// The settings for outgoing mail. README.md describes them.
import settings
import smtp
import server/config
import server/mail

pub data Addresses { sender: smtp.Address, registrar: smtp.Address }

pub fn addresses() -> Addresses {
  Addresses { sender: address_in("MAIL_FROM"), registrar: address_in("REGISTRAR_EMAIL") }
}

fn address_in(name: Literal) -> smtp.Address {
  settings.parsed(name, text => smtp.Address.parse_international(text), "an email address")
    else fail config.invalid(name, "it isn't set")
}

pub fn relay() -> mail.Relay {
  if settings.has("SMTP_LOGIN") { return mail.relay("SMTP").with_login_from_env("SMTP_LOGIN") }

  // Only a relay on this machine may go without TLS, and `relay_plain` fails for any other.
  mail.relay_plain("SMTP") catch _ { mail.relay("SMTP") }
}
