// What an order is waiting for, with the buttons of whoever can move it on.
import calls { deciding_on }
import widgets/dialog
import ../../share/chart { Measurements, Point }
import ../../share/rounds { Round }
import ../../share/sizing
import ../../src/cutting
import ../../src/fittings
import ../../src/gown { Terms }
import ../../src/order { Status }
import ../../src/orders { Details }
import ../../src/quotes { Quote }
import ../../src/try_ons
import ./cut_fit
import ./wording

// Its buttons share its decisions, so that each knows of a change from before it was drawn.
pub view NextStep(order: Details) {
  live terms = order.summary.terms
  live decision = deciding_on(@terms)
  live warning = deciding_on(order.newer_figures)
  var is_asking = false

  <div class="card stack" id="next-step">
    <h2>
      {
        if order.is_mine {
          headline_for_bride(@terms.status)
        } else {
          headline_for_staff(@terms.status)
        }
      }
    </h2>
    if order.is_mine { <p>{advice_for_bride(@terms.status)}</p> }
    if order.question is some(message) { <blockquote>{message}</blockquote> }
    if order.actions.has(:confirm) or @terms.status is :to_reconfirm {
      <Comparison terms={@terms} earlier={order.confirmed} is_mine={order.is_mine}/>
    }
    if @terms.status is :to_approve | :to_alter and @terms.try_on is some(try_on) {
      if order.newer_figures is some(newer) {
        <p class="alert warning">{measured_again(try_on.round, newer, is_mine: order.is_mine)}</p>
      }
      <WaitingRound round={try_on.round}/>
    }
    if @is_asking and order.actions.has(:question) {
      <QuestionForm decision={@decision} on.close={@is_asking = false}/>
    } else {
      <div class="row">
        <BrideButtons
          order={order}
          decision={@decision}
          warning={@warning}
          on.ask={@is_asking = true}
        />
        <CutterButtons order={order} decision={@decision}/>
        if order.actions.has(:restore) {
          <button class="primary" on.click={await Server.orders.restore(@decision.seen)}>
            "Restore order"
          </button>
        }
        <FitterLinks order={order}/>
      </div>
    }
  </div>
}

view BrideButtons(
  order: Details,
  decision: deciding_on<Terms>,
  warning: deciding_on<Measurements?>,
  on.ask,
) {
  if order.actions.has(:confirm) {
    <button class="primary" on.click={await Server.fittings.confirm(decision.seen)}>
      "Confirm measurements and price"
    </button>
  }
  if order.actions.has(:question) {
    <button on.click={on.ask()}>"Something isn't right"</button>
  }
  if order.actions.has(:answer_try_on) {
    <button
      class="primary"
      on.click={await Server.try_ons.approve(decision.seen, warning: warning.seen)}
    >
      "Approve the work and charge"
    </button>
    <button on.click={await Server.try_ons.decline(decision.seen)}>"Decline"</button>
  }
}

view QuestionForm(decision: deciding_on<Terms>, on.close) {
  <form
    on.submit={
      await Server.fittings.question(decision.seen, form)
      await on.close()  // A plain call would do nothing once the reply has removed this view.
    }
  >
    <div>
      <label>"What should we check?" <textarea name="message" required autofocus></textarea></label>
    </div>
    <div class="row">
      <button class="primary">"Send to the fitter"</button>
      <button type="button" on.click={on.close()}>"Never mind"</button>
    </div>
  </form>
}

// None of these steps can be undone, so each asks first.
view CutterButtons(order: Details, decision: deciding_on<Terms>) {
  live terms = order.summary.terms

  action mark_cut(quote: Quote) {
    skip if running

    detail: Text = "{wording.quote(quote)}. This can't be undone."
    if await dialog.confirm(
      "Mark {order.summary.bride}'s gown as cut?",
      detail: detail,
      accept: "It's cut",
    ) {
      await Server.cutting.mark_cut(decision.seen)
    }
  }

  action mark_done(round: Round) {
    skip if running

    var detail: Text = "{wording.work(round)}. This can't be undone."
    if order.newer_figures is some(newer) {
      detail = "{measured_again(round, newer, is_mine: false)} {detail}"
    }

    if await dialog.confirm(
      "Is the work on {order.summary.bride}'s gown done?",
      detail: detail,
      accept: "It's done",
    ) {
      await Server.cutting.mark_done(decision.seen)
    }
  }

  action mark_ready() {
    skip if running

    if await dialog.confirm(
      "Is {order.summary.bride}'s gown finished?",
      detail: cut_fit.summary(order.summary),
      accept: "It's ready",
    ) {
      await Server.cutting.mark_ready(decision.seen)
    }
  }

  if order.actions.has(:mark_cut) and @terms.quote is some(quote) {
    <button class="primary" on.click={mark_cut(quote)}>"Mark as cut"</button>
  }
  if order.actions.has(:mark_done) and @terms.try_on is some(try_on) {
    <button class="primary" on.click={mark_done(try_on.round)}>"Mark the round done"</button>
  }
  if order.actions.has(:mark_ready) {
    <button class="primary" on.click={mark_ready()}>"Mark as ready"</button>
  }
}

view FitterLinks(order: Details) {
  live terms = order.summary.terms

  if order.actions.has(:try_on) {
    <a
      class="button"
      class.primary={not order.actions.has(:mark_ready) and @terms.status is :cut}
      href="/orders/{@terms.id}/try-on"
    >
      "Record a try-on"
    </a>
  }
  if order.actions.has(:measure) {
    <a
      class="button"
      class.primary={@terms.status is :to_measure | :questioned}
      href="/orders/{@terms.id}/measure"
    >
      if @terms.quote is none { "Enter measurements" } else { "Measure again" }
    </a>
  }
}

// The round that's waiting for her answer or for the cutter, and what it won't put right.
view WaitingRound(round: Round) {
  <div class="terms">
    <p><strong>{wording.round(round)}</strong></p>
    if wording.misfits(point => round.tightness(point)) is some(words) { <p>{words}</p> }
  </div>
}

fn measured_again(round: Round, newer: Measurements, is_mine: Bool) -> Text {
  (she_has, her) = if is_mine { ("You've", "your") } else { ("She has", "her") }
  "{she_has} been measured again since this try-on. It was at {wording.girths(round.body)}, but {her} latest measurements are {wording.girths(newer)}."
}

// What the bride is asked to agree to, under what she agreed to before, if anything.
view Comparison(terms: Terms, earlier: Quote?, is_mine: Bool) {
  quote = terms.quote else return

  <div class="terms">
    if earlier is some(agreed) {
      <p class="muted">"Confirmed before: {wording.quote(agreed)}"</p>
      <p><strong>"Now: {wording.quote(quote)}"</strong></p>
      changes = changed_alterations(agreed, quote)
      if not changes.is_empty() {
        <ul>
          for change in changes { <li>{change}</li> }
        </ul>
      }
      if is_only_measured_again(agreed, quote) {
        <p>
          if is_mine {
            "You were measured again, and your measurements, size and price are the same as before."
          } else {
            "She was measured again, and her measurements, size and price are the same as before."
          }
        </p>
      } else if agreed == quote {
        <p>"The size chart was changed again, and nothing differs now from what was confirmed."</p>
      }
    } else {
      <p><strong>{wording.quote(quote)}</strong></p>
    }
  </div>
}

// A custom pattern has no alterations to compare.
fn changed_alterations(agreed: Quote, offered: Quote) -> List<Text> {
  :standard(old_size) = agreed.fit else return []
  :standard(size) = offered.fit else return []
  Point.all.filter_map(point => {
    was = sizing.alteration(old_size, agreed.fitting.body, point)
    now = sizing.alteration(size, offered.fitting.body, point)
    if was == now { return none }
    "{point.label}: was “{wording.alteration(was)}”, now “{wording.alteration(now)}”"
  })
}

fn is_only_measured_again(agreed: Quote, offered: Quote) -> Bool {
  offered.fitting.number != agreed.fitting.number
    and offered.fitting.body == agreed.fitting.body
    and offered.fit == agreed.fit
    and offered.price == agreed.price
}

pub table headline_for_bride(status: Status) -> Str {
  :to_measure   => "Next, we'll take your measurements"
  :to_confirm   => "Please check your measurements and price"
  :questioned   => "A fitter will check your measurements"
  :to_reconfirm => "Please confirm your gown again"
  :confirmed    => "Thank you, it's with the cutter"
  :cut          => "Your gown has been cut"
  :to_approve   => "Please approve or decline this work"
  :to_alter     => "Thank you, the work is with the cutter"
  :tried_on     => "The cutter is finishing your gown"
  :ready        => "Your gown is ready"
  :canceled     => "This order has been canceled"
}

table advice_for_bride(status: Status) -> Str {
  :to_measure   => "Come in to see a fitter. Your size, alterations and price will then appear here."
  :to_confirm   => "We won't cut anything until you've confirmed them."
  :questioned   => "Nothing will be cut meanwhile. If they were right after all, you can confirm them."
  :to_reconfirm => "You've been measured again, or the style's sizes have been revised. Nothing will be cut meanwhile."
  :confirmed    => "If anything changes before it's cut, tell us here and we'll measure you again."
  :cut          => "We're sewing it to the measurements that you confirmed. A fitter can try it on you before it's finished."
  :to_approve   => "Nothing is altered or charged unless you approve. Declining costs nothing, and leaves your gown as it is."
  :to_alter     => "We're altering your gown as you approved."
  :tried_on     => "There's nothing for you to answer. We'll email you when it's ready."
  :ready        => "Come in and try it on."
  :canceled     => "If you'd like it back, you can ask us to restore it. You're also welcome to order again from the collection."
}

table headline_for_staff(status: Status) -> Str {
  :to_measure   => "Waiting to be measured"
  :to_confirm   => "Waiting for the bride to confirm"
  :questioned   => "The bride has asked for a check"
  :to_reconfirm => "On hold until the bride confirms again"
  :confirmed    => "Confirmed, and ready to cut"
  :cut          => "Cut, and being sewn"
  :to_approve   => "Waiting for the bride to approve or decline"
  :to_alter     => "Approved, and ready to alter"
  :tried_on     => "Tried on, and being finished"
  :ready        => "Finished"
  :canceled     => "This order has been canceled"
}
