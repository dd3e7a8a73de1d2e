// The mail that tells a bride that her gown is waiting for her. It never has her measurements,
// only a link to the order.
import error
import json { Json }
import smtp
import server/backend { Tx }
import server/jobs
import server/mail
import ./mail_settings
import ./mail_settings { Mailer }
import ./state { database }

pub type Reason =
  | measured
  | chart_changed
  | tried_on
  | beyond_limits
  | tried_on_beyond_limits
  | ready
  | restored
  | restored_to_confirm
  | caught_up

Reason is Json { is_saved = true }

table Reason.subject(self) -> Str {
  :measured               => "Please confirm your measurements"
  :chart_changed          => "Please confirm your gown again"
  :tried_on               => "Please approve the work on your gown"
  :beyond_limits          => "Your gown can't be altered to fit"
  :tried_on_beyond_limits => "Your gown won't fit fully, and has work for you to approve"
  :ready                  => "Your gown is ready"
  :restored               => "Your order has been restored"
  :restored_to_confirm    => "Your order has been restored, and needs confirming"
  :caught_up              => "Please confirm your gown with your latest measurements"
}

table Reason.message(self) -> Str {
  :measured               => "Your measurements and price are ready. We won't cut your gown until you confirm them."
  :chart_changed          => "We've revised the sizes for your gown. We won't cut it until you confirm it again."
  :tried_on               => "Your try-on calls for more work. We won't do it, or charge for it, unless you approve."
  :beyond_limits          => "Your try-on shows that your gown can't be altered far enough to fit you. Your order says by how much. There's nothing to approve or pay."
  :tried_on_beyond_limits => "Your try-on calls for more work. We won't do it, or charge for it, unless you approve. Even with it, your gown can't be altered far enough to fit you. Your order says by how much."
  :ready                  => "Your gown is finished. Come in and try it on."
  :restored               => "We've restored your order. It carries on from where it left off."
  :restored_to_confirm    => "We've restored your order. We won't cut your gown until you confirm its measurements and price."
  :caught_up              => "This gown had older measurements than those that we took for another of yours, so it now has your latest. We won't cut it until you confirm them."
}

data Notice { bride_id: Text, order_id: Text, reason: Reason }
Notice is Json { is_saved = true }

data Notices {}

Notices is jobs.Queue {
  name = "notices"
  Value = Notice
}

// The mail is sent only if the change that calls this is saved.
pub fn add(edit tx: Tx, bride_id: Str, order_id: Str, reason: Reason) {
  Notices {}.add(edit tx, bride_id, Notice { bride_id, order_id, reason })
}

// Sends them until the server stops. account_mail.stet logs what's wrong with the settings.
pub fn send_all() {
  (mailer, site_url) = mail_settings.for_links() catch _ { return }
  Notices {}.run_calls(database, :one_peer, job => send(mailer, site_url, job))
}

// If this fails, it's called again later.
fn send(mailer: Mailer, site_url: Href, job: jobs.Job<Notice>) {
  Notice { bride_id, order_id, reason } = job.value
  bride = database.members().get(bride_id) else return
  if bride.disabled { return }
  address =
    smtp.Address.parse_international(bride.name) else fail jobs.give_up(error.other("bad address"))
  link: Href = "{site_url}/orders/{order_id}"
  message = smtp.Mail {
    sender: smtp.Mailbox { name: "", address: mailer.sender },
    to: [smtp.Mailbox { name: "", address }],
    subject: reason.subject(),
    text: "{reason.message()}\n\n{link}\n",
  }

  with mail.Transport = mailer.relay {
    jobs.require_sent(mail.try_send(job.idempotency_key, message))
  }
}
