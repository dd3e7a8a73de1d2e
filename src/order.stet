// One order as it's saved, and what can be done with it at each step. access.stet says by whom.
import time
import ../share/chart { Allowances, Chart, Measurements }
import ../share/pricing { Prices }
import ../share/rounds { Cutting, Round }
import ../share/sizing
import ../share/style { Look }
import ./quotes
import ./quotes { Fitting, Quote }

pub type Note = Text where it.char_count() <= 500, "Keep this to 500 characters."

pub type Message = Text
  where not it.is_blank() and it.char_count() <= 500, "Say what to check, in up to 500 characters."

// A request to check one fitting. The next fitting answers it.
pub data Question { fitting_number: Int, message: Message }

// The bride's latest word. A confirmation keeps a copy of all that she agreed to.
pub type Answer = unanswered | confirmed(Quote) | questioned(Question)

// What has become of the work that a try-on called for.
pub type Outcome = no_work | unanswered | declined | approved | done

// An order's try-ons are numbered from 1.
pub data TryOn { number: Int, round: Round, note: Note, outcome: Outcome }

// `latest` are its bride's, from any of her gowns. Returns them if a round is waiting, for her or
// for the cutter, and they aren't the figures that it's for.
pub fn TryOn.newer_figures(self, latest: Measurements?) -> Measurements? {
  if @outcome is :unanswered | :approved and latest != @round.body { latest } else { none }
}

pub type Stage = uncut | cut | ready | canceled

// `look` and `prices` are those that were listed when the bride ordered, and `fitting` is the
// latest one. An order from an earlier release has no `look`, so read `Gown.look` instead.
// `is_held` says that her confirmation has lapsed, even if the gown has come back to what it was.
// `limits` are its style's at the cut. Earlier releases saved none, so read `Gown.cutting` instead.
// `try_on` is the latest one, and `rounds` are all that she has approved, oldest first.
pub data Order {
  email: Text,
  style_id: Text,
  look: Look? = none,
  prices: Prices,
  wedding: time.Date,
  wishes: Note,
  fitting: Fitting? = none,
  answer: Answer = :unanswered,
  answer_count: Int = 0,
  is_held: Bool = false,
  stage: Stage = :uncut,
  limits: Allowances? = none,
  try_on: TryOn? = none,
  rounds: List<Round> = [],
  restore_count: Int = 0,
}

pub fn Order.set_answer(edit self, answer: Answer) {
  @answer = answer
  @answer_count += 1
  @is_held = false
}

// Returns the round that it's about.
pub fn Order.set_outcome(edit self, outcome: Outcome) -> Round {
  latest = copy @try_on else panic("a round is waiting")
  @try_on = TryOn { ..latest, outcome }
  latest.round
}

// New figures are its next fitting, and put it on hold if she had confirmed it.
pub fn Order.with_figures(take self, body: Measurements) -> Order {
  fitting = Fitting { number: (@fitting?.number else 0) + 1, body }
  Order { ..self, fitting, is_held: @is_held or @answer is :confirmed(_) }
}

// `latest` are its bride's, from any of her gowns.
pub fn Order.has_older_figures(self, latest: Measurements?) -> Bool {
  @fitting is some(own) and latest is some(body) and own.body != body
}

// Earlier releases didn't save a hold, so one of theirs rests on the old chart alone. It's saved
// here, before the new chart can undo it.
pub fn Order.after_edit(self, old_chart: Chart, new_chart: Chart) -> Order {
  // A gown is in the queue after an edit only if it was before, and leaves it only by being held.
  claim (result.status(new_chart) is :confirmed)
    == (@status(old_chart) is :confirmed and result.is_held == @is_held)

  is_held = @is_held or @status(old_chart) is :to_reconfirm or @status(new_chart) is :to_reconfirm
  Order { ..self, is_held }
}

// A canceled order has no status that shows a hold, and follows no chart. So a hold that rests on
// the chart alone is saved as an order is canceled, and again as it's restored.
pub fn Order.save_hold(edit self, chart: Chart) {
  @is_held = @is_held or @status(chart) is :to_reconfirm
}

// Fittings pass a canceled order by, so it catches up with `latest` here. Returns those figures if
// they replace its own.
pub fn Order.restore(edit self, chart: Chart, latest: Measurements?) -> Measurements? {
  @stage = :uncut
  @restore_count += 1
  newer = if @has_older_figures(latest) { latest } else { none }
  if newer is some(body) { self = @with_figures(body) }
  @save_hold(chart)
  newer
}

// An uncut gown's size and price are worked out from the style's chart as it is now. So editing a
// chart can't leave an order with a size that the style no longer allows.
pub fn Order.quote(self, chart: Chart) -> Quote? {
  claim if @stage is :uncut { result?.fitting == @fitting }
  claim if @stage is :uncut and result is some(offered) {
    offered.fit == sizing.suggest(chart, offered.fitting.body)
  }

  // A gown that's cut shows what its bride agreed to, whatever the chart says now.
  claim if @stage is :cut | :ready and @answer is :confirmed(agreed) { result == agreed }

  match @stage {
    :uncut => quotes.quote(chart, @prices, try @fitting)
    :cut | :ready => @confirmed_quote()
    :canceled => none
  }
}

pub fn Order.confirmed_quote(self) -> Quote? {
  if @answer is :confirmed(agreed) { agreed } else { none }
}

// `first_limits` are those that its style keeps for gowns that have none of their own.
pub fn Order.cutting(self, first_limits: Allowances) -> Cutting? {
  if @stage is not :cut | :ready { return none }
  agreed = try @confirmed_quote()
  Cutting { fit: agreed.fit, cut_to: agreed.fitting.body, limits: @limits else first_limits }
}

// What a cut gown fits now. Each round starts from where the finished ones have left it.
pub fn Order.fits(self) -> Measurements? {
  if @stage is not :cut | :ready { return none }
  latest = @try_on else return @confirmed_quote()?.fitting.body
  if latest.outcome is :done { latest.round.after } else { latest.round.before }
}

pub fn Order.open_question(self) -> Message? {
  :questioned(question) = @answer else return none
  if @fitting?.number == question.fitting_number { question.message } else { none }
}

// An order is `to_reconfirm`, or on hold, if its measurements or its size have changed at any time
// since they were confirmed. It's `cut` only until its first try-on, and `tried_on` if it has had
// one and no round is waiting.
pub type Status =
  | to_measure
  | to_confirm
  | questioned
  | to_reconfirm
  | confirmed
  | cut
  | to_approve
  | to_alter
  | tried_on
  | ready
  | canceled

pub fn Order.status(self, chart: Chart) -> Status {
  // An uncut gown counts as confirmed just when its bride has agreed to the present quote, and it
  // hasn't been put on hold since.
  claim (result is :confirmed)
    == (@stage is :uncut
      and not @is_held
      and @answer is :confirmed(agreed)
      and @quote(chart) == agreed)

  // So the cutter is never offered one with old measurements, or a size that can't be made to fit.
  claim if result is :confirmed and @answer is :confirmed(agreed) {
    @fitting == agreed.fitting
      and if agreed.fit is :standard(size) {
        sizing.is_within_limits(chart, size, agreed.fitting.body)
      }
  }

  // What the other statuses mean, since the staff's lists go by them.
  claim match result {
    :to_measure => @stage is :uncut and @fitting is none
    :to_confirm => @stage is :uncut and @fitting is some(latest) and match @answer {
      :unanswered => true
      :questioned(asked) => asked.fitting_number != latest.number
      :confirmed(_) => false
    }
    :questioned => @stage is :uncut
      and @answer is :questioned(asked)
      and @fitting?.number == asked.fitting_number
    :to_reconfirm => @stage is :uncut and @answer is :confirmed(_) and @fitting is not none
    :confirmed => true
    :cut => @stage is :cut and @try_on is none
    :to_approve => @stage is :cut and @try_on?.outcome == :unanswered
    :to_alter => @stage is :cut and @try_on?.outcome == :approved
    :tried_on => @stage is :cut and @try_on?.outcome is some(:no_work | :declined | :done)
    :ready => @stage is :ready
    :canceled => @stage is :canceled
  }

  match @stage {
    :uncut => @uncut_status(chart)
    :cut => cut_status(@try_on?.outcome)
    :ready => :ready
    :canceled => :canceled
  }
}

fn Order.uncut_status(self, chart: Chart) -> Status {
  offered = @quote(chart) else return :to_measure
  if @open_question() is not none { return :questioned }
  agreed = @confirmed_quote() else return :to_confirm
  if agreed == offered and not @is_held { :confirmed } else { :to_reconfirm }
}

table cut_status(outcome: Outcome?) -> Status {
  none                               => :cut
  some(:unanswered)                  => :to_approve
  some(:approved)                    => :to_alter
  some(:no_work | :declined | :done) => :tried_on
}

pub type Action =
  | measure
  | confirm
  | question
  | mark_cut
  | try_on
  | answer_try_on
  | mark_done
  | mark_ready
  | move_date
  | cancel
  | restore

// Why an order isn't at the right step for an action, or none if it is. The first row that matches
// wins.
pub table wrong_step(status: Status, action: Action) -> Str? {
  :canceled                        | :restore                           => none
  _                                | :restore                           => "This order isn't canceled, so there's nothing to restore."
  :canceled                        | _                                  => "This order has been canceled."
  :ready                           | _                                  => "This gown is finished, so its order can't be changed."
  _                                | :move_date                         => none
  :to_approve                      | :answer_try_on                     => none
  _                                | :answer_try_on                     => "No try-on is waiting for an answer."
  :to_alter                        | :mark_done                         => none
  _                                | :mark_done                         => "No approved round of work is waiting to be done."
  :to_approve                      | :mark_ready                        => "The bride hasn't answered her try-on yet."
  :to_alter                        | :try_on or :mark_ready             => "The cutter hasn't finished the last round of work yet."
  :cut or :to_approve or :tried_on | :try_on or :mark_ready             => none
  :cut or :to_approve or :to_alter or :tried_on | _                     => "This gown has already been cut."
  _                                | :try_on or :mark_ready             => "This gown hasn't been cut yet."
  :to_measure                      | :confirm or :question or :mark_cut => "No measurements have been taken yet."
  :to_confirm                      | :mark_cut                          => "The bride hasn't confirmed her measurements yet."
  :to_reconfirm                    | :mark_cut                          => "This gown is on hold, and the bride hasn't confirmed it again yet."
  :questioned                      | :mark_cut                          => "The bride has asked for her measurements to be checked."
  :questioned                      | :question                          => "You've already asked for these to be checked."
  :confirmed                       | :confirm                           => "You've already confirmed this gown."
  _                                | _                                  => none
}

// A gown can be cut whenever it's confirmed, and at no other time.
claim every status: Status {
  (wrong_step(status, :mark_cut) is none) == (status is :confirmed)
}

// An order can be restored whenever it's canceled, and at no other time.
claim every status: Status {
  (wrong_step(status, :restore) is none) == (status is :canceled)
}
