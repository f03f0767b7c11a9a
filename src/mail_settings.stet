// Who the server's emails are from, and the relay that takes them.
import settings
import smtp
import server/config
import server/mail

pub fn sender() -> smtp.Mailbox {
  address = settings.parsed("MAIL_FROM", smtp.Address.parse, "an email address")
    else fail config.invalid("MAIL_FROM", "it isn't set")
  smtp.Mailbox { name: "Spring Thaw Limits", address }
}

pub fn relay() -> mail.Relay {
  named = mail.relay("SMTP")
  if settings.has("SMTP_LOGIN") { named.with_login_from_env("SMTP_LOGIN") } else { named }
}
