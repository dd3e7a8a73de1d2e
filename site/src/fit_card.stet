// A bride's measurements, the size to start from, and the alterations that it needs.
import ../../share/chart { Allowance, Chart, Cm, Measurements, Point }
import ../../share/sizing
import ../../share/sizing { Fit }
import ./size_comparison { SizeComparison }
import ./wording

// With no `chart`, the style's limits and its other sizes are left out.
pub view FitCard(fit: Fit, body: Measurements, chart: Chart?) {
  <div class="card stack" id="fit">
    <hgroup>
      match fit {
        :standard(size) => {
          total = sizing.total_alteration(size, body)
          <h2>"Start from size {size.name}"</h2>
          <p>
            if total == 0 {
              "It fits with no alteration."
            } else {
              "It needs {wording.cm(total)} of alteration in all."
            }
          </p>
        }
        :custom => {
          <h2>"A custom pattern is required"</h2>
          <p>"No size of this style can be altered far enough, so one is drafted to measure."</p>
        }
      }
    </hgroup>
    <div class="points">
      for point in Point.all {
        <PointTile point={point} fit={fit} body={body} allowed={chart?.allowances.at(point)}/>
      }
    </div>
    if chart is some(sizes) { <SizeComparison chart={sizes} body={body} fit={fit}/> }
  </div>
}

view PointTile(point: Point, fit: Fit, body: Measurements, allowed: Allowance?) {
  <div class="point">
    <span class="muted">{point.label}</span>
    <span class="girth">{wording.cm(body.at(point))}</span>
    if fit is :standard(size) {
      change = sizing.alteration(size, body, point)
      <strong class="change">{wording.alteration(change)}</strong>
      <small class="muted from">"Size {size.name} fits {wording.cm(size.fits.at(point))}"</small>
      if allowed is some(limits) { <Gauge change={change} allowed={limits}/> }
    }
  </div>
}

// The bar runs from the most that can be taken in to the most that can be let out. Its tick is the
// size as it's cut, and its dot is the bride.
view Gauge(change: Cm, allowed: Allowance) {
  live span = (allowed.take_in + allowed.let_out).units

  if @span == 0 {
    <small class="muted">"Can't be altered here"</small>
    return
  }

  start = allowed.take_in.units * 100 / @span
  end = (allowed.take_in + change).units * 100 / @span

  <div class="gauge">
    <svg aria-hidden="true">
      <line class="track" x1="0%" x2="100%" y1="7" y2="7"/>
      <line class="used" x1="{start}%" x2="{end}%" y1="7" y2="7"/>
      <line class="tick" x1="{start}%" x2="{start}%" y1="0" y2="14"/>
      <circle cx="{end}%" cy="7" r="5"/>
    </svg>
    <small class="muted">
      <span>"−{allowed.take_in}"</span>" limits "<span>"+{allowed.let_out}"</span>
    </small>
  </div>
}
