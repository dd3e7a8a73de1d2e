// Small pieces that every list of orders and the order's own screen share.
import locale
import time
import ../../src/order { Status }

pub table status_label(status: Status) -> Str {
  :to_measure   => "To be measured"
  :to_confirm   => "To be confirmed"
  :questioned   => "To be checked"
  :to_reconfirm => "To be confirmed again"
  :confirmed    => "Confirmed"
  :cut          => "Cut, waiting for a fitter"
  :to_approve   => "Cut, waiting for the bride"
  :to_alter     => "Cut, waiting for the cutter to alter"
  :tried_on     => "Cut, waiting for the cutter to finish"
  :ready        => "Ready"
  :canceled     => "Canceled"
}

table status_tone(status: Status) -> Literal {
  :to_measure                                 => "hue-1"
  :to_confirm or :to_reconfirm or :to_approve => "warning"
  :questioned                                 => "danger"
  :confirmed                                  => "success"
  :cut or :to_alter or :tried_on or :ready    => "primary"
  :canceled                                   => "muted"
}

pub view StatusBadge(status: Status) {
  <span class="badge {status_tone(status)}">{status_label(status)}</span>
}

var today = local_today()

// A workroom's screen may stay open overnight.
task keep_today {
  loop {
    await sleep(1m)
    @today = local_today()
  }
}

fn local_today() -> time.Date { locale.local_date(Clock.now()) else time.date(Clock.now()) }

const urgent_days = 28

// The date, and how far off it is if the gown still has to be made.
pub view Wedding(day: time.Date, status: Status) {
  live days = time.days_between(@today, day)

  <span class="wedding">
    <span>{locale.date(day)}</span>
    if status is not :ready | :canceled {
      " "
      <small class={if @days <= urgent_days { "danger" } else { "muted" }}>
        {countdown(@days)}
      </small>
    }
  </span>
}

fn countdown(days: Int) -> Text {
  if days < 0 { return "date has passed" }
  if days == 0 { return "today" }
  if days <= urgent_days { "in {days.with_noun("day", "days")}" } else { "in {days / 7} weeks" }
}
