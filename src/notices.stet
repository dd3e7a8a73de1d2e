// The mail that tells a bride what has become of her gown. It never has her measurements, only a
// link to the order.
import error
import json { Json }
import smtp
import server/backend { Tx }
import server/jobs
import server/mail
import server/rules
import ./mail_settings
import ./mail_settings { Mailer }
import ./state { database }

pub type Reason =
  | measured
  | chart_changed
  | tried_on
  | beyond_limits
  | tried_on_beyond_limits
  | ready
  | restored
  | restored_to_confirm
  | caught_up
  | moved
  | canceled

Reason is Json { is_saved = true }

table Reason.subject(self) -> Str {
  :measured               => "Please confirm your measurements"
  :chart_changed          => "Please confirm your gown again"
  :tried_on               => "Please approve the work on your gown"
  :beyond_limits          => "Your gown can't be altered to fit"
  :tried_on_beyond_limits => "Your gown won't fit fully, and has work for you to approve"
  :ready                  => "Your gown is ready"
  :restored               => "Your order has been restored"
  :restored_to_confirm    => "Your order has been restored, and needs confirming"
  :caught_up              => "Please confirm your gown with your latest measurements"
  :moved                  => "Your wedding date has been changed"
  :canceled               => "Your order has been canceled"
}

table Reason.message(self) -> Str {
  :measured               => "Your measurements and price are ready. We won't cut your gown until you confirm them."
  :chart_changed          => "We've revised the sizes for your gown. We won't cut it until you confirm it again."
  :tried_on               => "Your try-on calls for more work. We won't do it, or charge for it, unless you approve."
  :beyond_limits          => "Your try-on shows that your gown can't be altered far enough to fit you. Your order says by how much. There's nothing to approve or pay."
  :tried_on_beyond_limits => "Your try-on calls for more work. We won't do it, or charge for it, unless you approve. Even with it, your gown can't be altered far enough to fit you. Your order says by how much."
  :ready                  => "Your gown is finished. Come in and try it on."
  :restored               => "We've restored your order. It carries on from where it left off."
  :restored_to_confirm    => "We've restored your order. We won't cut your gown until you confirm its measurements and price."
  :caught_up              => "This gown had older measurements than those that we took for another of yours, so it now has your latest. We won't cut it until you confirm them."
  :moved                  => "We've changed the wedding date on your order. If it's wrong, you can move it there."
  :canceled               => "We've canceled your order, so your gown won't be made. If that's a mistake, ask us to restore it."
}

data Notice { bride_id: Text, order_id: Text, reason: Reason }
Notice is Json { is_saved = true }

data Notices {}

Notices is jobs.Queue {
  name = "notices"
  Value = Notice
}

// The mail is sent only if the change that calls this is saved.
pub fn add(edit tx: Tx, bride_id: Str, order_id: Str, reason: Reason) {
  Notices {}.add(edit tx, order_id, Notice { bride_id, order_id, reason })
}

// Sends them until the server stops. account_mail.stet logs what's wrong with the settings.
pub fn send_all() {
  (mailer, site_url) = mail_settings.for_links() catch _ { return }
  options = jobs.Options { max_concurrent_per_owner: 1 }
  Notices {}.run_calls(database, :one_peer, job => send(mailer, site_url, job), options: options)
}

// If this fails, it's called again later.
fn send(mailer: Mailer, site_url: Href, job: jobs.Job<Notice>) {
  if has_one_ahead(job) { fail jobs.again_in(1m) }
  Notice { bride_id, order_id, reason } = job.value
  bride = database.members().get(bride_id) else return
  if bride.disabled { return }
  address =
    smtp.Address.parse_international(bride.name) else fail jobs.give_up(error.other("bad address"))
  link: Href = "{site_url}/orders/{order_id}"
  message = smtp.Mail {
    sender: smtp.Mailbox { name: "", address: mailer.sender },
    to: [smtp.Mailbox { name: "", address }],
    subject: reason.subject(),
    text: "{reason.message()}\n\n{link}\n",
  }

  with mail.Transport = mailer.relay {
    jobs.require_sent(mail.try_send(job.idempotency_key, message))
  }
}

// A mail that the relay has put off mustn't come after a later one for its order, as "restored"
// might after "canceled". An order's jobs can only be listed by removing them, so that's undone.
fn has_one_ahead(job: jobs.Job<Notice>) -> Bool {
  database.change(rules.no_caller(), (_, tx) => {
    tx.rollback()
    while Notices {}.first_for(tx, job.value.order_id) is some(other) {
      if other.added_at < job.added_at { return true }
      Notices {}.cancel(edit tx, other)
    }

    false
  })
}
