// The mail that tells a bride that her gown is waiting for her. It never has her measurements,
// only a link to the order.
import error
import json { Json }
import smtp
import server/backend { Tx }
import server/jobs
import server/mail
import ./mail_settings
import ./mail_settings { Mailer }
import ./state { database }

pub type Reason = measured | chart_changed | tried_on | beyond_limits | tried_on_beyond_limits | ready | restored | restored_to_confirm
Reason is Json { is_saved = true }

table Reason.subject(self) -> Str {
  :measured            => "Please confirm your measurements"
  :chart_changed       => "Please confirm your gown again"
  :tried_on            => "Please approve the work on your gown"
  :tried_on_beyond_limits => "Your gown won't fit fully, and has work for you to approve"
  :beyond_limits => "Your gown can't be altered to fit"
  :ready               => "Your gown is ready"
  :restored            => "Your order has been restored"
  :restored_to_confirm => "Your order has been restored, and needs confirming"
}

table Reason.message(self) -> Str {
  :measured            => "Your measurements and price are ready. We won't cut your gown until you confirm them."
  :chart_changed       => "We've revised the sizes for your gown. We won't cut it until you confirm it again."
  :tried_on            => "Your try-on calls for more work. We won't do it, or charge for it, unless you approve."
  :tried_on_beyond_limits => "Your try-on calls for more work. We won't do it, or charge for it, unless you approve. Even with it, your gown can't be altered far enough to fit you. Your order says by how much."
  :beyond_limits => "Your try-on shows that your gown can't be altered far enough to fit you. Your order says by how much. There's nothing to approve or pay."
  :ready               => "Your gown is finished. Come in and try it on."
  :restored            => "We've restored your order. It carries on from where it left off."
  :restored_to_confirm => "We've restored your order. We won't cut your gown until you confirm its measurements and price."
}

data Notice { bride_id: Text, order_id: Text, reason: Reason }
Notice is Json { is_saved = true }

data Notices {}

Notices is jobs.Queue {
  name = "notices"
  Value = Notice
}

// The mail is sent only if the change that calls this is saved.
pub fn add(edit tx: Tx, bride_id: Str, order_id: Str, reason: Reason) {
  Notices {}.add(edit tx, bride_id, Notice { bride_id, order_id, reason })
}

// Sends them until the server stops. account_mail.stet logs what's wrong with the settings.
pub fn send_all() {
  (mailer, site_url) = mail_settings.for_links() catch _ { return }
  Notices {}.run_calls(database, :one_peer, job => send(mailer, site_url, job))
}

// If this fails, it's called again later.
fn send(mailer: Mailer, site_url: Href, job: jobs.Job<Notice>) {
  Notice { bride_id, order_id, reason } = job.value
  bride = database.members().get(bride_id) else return
  if bride.disabled { return }
  address =
    smtp.Address.parse_international(bride.name) else fail jobs.give_up(error.other("bad address"))
  link: Href = "{site_url}/orders/{order_id}"
  message = smtp.Mail {
    sender: smtp.Mailbox { name: "", address: mailer.sender },
    to: [smtp.Mailbox { name: "", address }],
    subject: reason.subject(),
    text: "{reason.message()}\n\n{link}\n",
  }

  with mail.Transport = mailer.relay {
    jobs.require_sent(mail.try_send(job.idempotency_key, message))
  }
}
