// A try-on's figures, the work that they call for, and its charge.
import ../../share/chart { Girth, Point }
import ../../share/pricing { Amount }
import ../../share/rounds { Round }
import ../../src/order { Outcome, TryOn }
import ./wording

// An order's latest try-on. Work that was declined isn't shown, so that nobody sews from it.
pub view TryOnCard(try_on: TryOn, rate: Amount) {
  if try_on.outcome is :declined {
    <div class="card stack" id="try-on">
      <hgroup>
        <h2>{title_for(try_on.outcome)}</h2>
        <p>
          "It was at {wording.girths(try_on.round.body)}. Nothing was altered or charged for it."
        </p>
      </hgroup>
      if not try_on.note.is_blank() { <blockquote>{try_on.note}</blockquote> }
    </div>
  } else {
    <RoundCard
      round={try_on.round}
      title={title_for(try_on.outcome)}
      rate={rate}
      note={try_on.note}
      id="try-on"
    />
  }
}

table title_for(outcome: Outcome) -> Str {
  :no_work    => "Latest try-on"
  :unanswered => "Latest try-on: not yet approved"
  :declined   => "Latest try-on: declined"
  :approved   => "Latest try-on: approved"
  :done       => "Latest try-on: the work is done"
}

pub view RoundCard(round: Round, title: Str, rate: Amount, note: Str = "", ...div) {
  <div class="card stack" ...>
    <hgroup>
      <h2>{title}</h2>
      <p class="charge">
        if round.has_work() {
          <strong>{wording.money(round.charge)}</strong>
          " for altering {wording.cm(round.length())} at {wording.money(rate)}"
        } else {
          "It calls for no work, so there's no charge."
        }
      </p>
    </hgroup>
    <div class="points">
      for point in Point.all {
        <div class="point">
          <span class="muted">{point.label}</span>
          <span class="girth">{wording.cm(round.body.at(point))}</span>
          <strong class="change">{wording.alteration(round.alteration(point))}</strong>
          <small class="muted">{span(round.before.at(point), round.after.at(point))}</small>
          if wording.misfit(round.tightness(point)) is some(words) {
            <strong class="misfit warning">{words}</strong>
          }
        </div>
      }
      <div class="point">
        <span class="muted">"Hem"</span>
        <strong class="change">{wording.hem(round.hem)}</strong>
      </div>
    </div>
    if not note.is_blank() { <blockquote>{note}</blockquote> }
  </div>
}

fn span(before: Girth, after: Girth) -> Text {
  if before == after {
    "The gown fits {wording.cm(before)}"
  } else {
    "From {before} to {wording.cm(after)}"
  }
}
