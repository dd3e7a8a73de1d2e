// A try-on's figures, the work that they call for, and its charge.
import ../../share/chart { Point }
import ../../share/pricing { Amount }
import ../../share/rounds { Round }
import ./wording

pub view RoundCard(round: Round, title: Str, rate: Amount, ...div) {
  <div class="card stack" ...>
    <hgroup>
      <h2>{title}</h2>
      <p class="charge">
        if round.has_work() {
          <strong>{wording.money(round.charge)}</strong>
          " for altering {wording.cm(round.length())} at {wording.money(rate)}"
        } else {
          "It calls for no work, so there's no charge."
        }
      </p>
    </hgroup>
    <div class="points">
      for point in Point.all {
        <div class="point">
          <span class="muted">{point.label}</span>
          <span class="girth">{wording.cm(round.body.at(point))}</span>
          <strong class="change">{wording.alteration(round.alteration(point))}</strong>
          <small class="muted">"From {wording.cm(round.before.at(point))}"</small>
          if wording.misfit(round.tightness(point)) is some(words) {
            <strong class="misfit warning">{words}</strong>
          }
        </div>
      }
      <div class="point">
        <span class="muted">"Hem"</span>
        <strong class="change">{wording.hem(round.hem)}</strong>
      </div>
    </div>
  </div>
}
