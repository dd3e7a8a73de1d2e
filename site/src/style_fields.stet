// The fields that the forms for a new style and an existing one share.
import editing { Draft }
import icons { Icon }
import ../../share/chart { Allowance, ChartSize, Chart, SizeName }
import ../../share/pricing { currency }
import ../../share/style { Design, Look, Neckline, Shade, Silhouette }
import ./grading
import ./layout { Field }
import ./sketch { Sketch }

pub view DesignFields(edit design: Draft<Design>) {
  <div class="card about">
    if @design.look.value() is some(look) { <Sketch look={look}/> }
    <div class="stack">
      <Field label="Name" value={edit @design.name} required autocomplete="off"/>
      <div><label>"Description" <textarea value={edit @design.description}></textarea></label></div>
      <LookFields look={edit @design.look}/>
      <p class="muted">
        "A new silhouette, neckline or shade is for new orders only. It puts no gown on hold and sends no email."
      </p>
    </div>
  </div>
  <div class="card stack">
    <hgroup>
      <h2>"Prices"</h2>
      <p>"In {currency}. A bride keeps the prices that were listed when she ordered."</p>
    </hgroup>
    <div class="thirds">
      <Field label="Gown" inputmode="decimal" value={edit @design.prices.gown} required/>
      <Field
        label="Each cm altered"
        inputmode="decimal"
        value={edit @design.prices.per_cm_altered}
        required
      />
      <Field
        label="Custom pattern"
        inputmode="decimal"
        value={edit @design.prices.custom_pattern}
        required
      />
    </div>
  </div>
  <div class="chart">
    <div class="card stack">
      <hgroup><h2>"Size chart"</h2><p>"The body that each size fits, in centimeters."</p></hgroup>
      <SizeFields chart={edit @design.chart}/>
    </div>
    <div class="card stack">
      <hgroup>
        <h2>"How far it can be altered"</h2><p>"In centimeters, all the way round."</p>
      </hgroup>
      <div class="limit headings" aria-hidden="true">
        <span></span><span>"Take in"</span><span>"Let out"</span>
      </div>
      <AllowanceFields label="Bust" allowance={edit @design.chart.allowances.bust}/>
      <AllowanceFields label="Waist" allowance={edit @design.chart.allowances.waist}/>
      <AllowanceFields label="Hips" allowance={edit @design.chart.allowances.hips}/>
    </div>
  </div>
}

view LookFields(edit look: Draft<Look>) {
  <div class="thirds">
    <label>
      "Silhouette"
      <select value={edit @look.silhouette}>
        for choice in Silhouette.all { <option value={choice.name}>{choice.label}</option> }
      </select>
    </label>
    <label>
      "Neckline"
      <select value={edit @look.neckline}>
        for choice in Neckline.all { <option value={choice.name}>{choice.label}</option> }
      </select>
    </label>
    <label>
      "Shade"
      <select value={edit @look.shade}>
        for choice in Shade.all { <option value={choice.name}>{choice.label}</option> }
      </select>
    </label>
  </div>
}

view AllowanceFields(label: Str, edit allowance: Draft<Allowance>) {
  <div class="limit">
    <span>{label}</span>
    <Figure aria-label="{label}, take in" value={edit @allowance.take_in}/>
    <Figure aria-label="{label}, let out" value={edit @allowance.let_out}/>
  </div>
}

view SizeFields(edit chart: Draft<Chart>) {
  // The new row is graded up from the last one, so that a regular chart needs little typing.
  fn add_size() {
    last = @chart.sizes.last()?.value()
    edit row = @chart.sizes.add()
    row.id.set(Random.below(1 << 50))
    previous = last else return
    if grading.next_size_up(previous.fits) is some(fits) { row.fits.set(fits) }
    if previous.name.to_int() is some(number) and SizeName.of("{number + 2}") is some(name) {
      row.name.set(name)
    }
  }

  <div class="size headings" aria-hidden="true">
    <span>"Size"</span><span>"Bust"</span><span>"Waist"</span><span>"Hips"</span>
  </div>
  for i, _size in @chart.sizes {
    row = i + 1
    <div class="size">
      <div><input aria-label="Row {row}, size" value={edit @chart.sizes[i].name} required/></div>
      <Figure aria-label="Row {row}, bust" value={edit @chart.sizes[i].fits.bust}/>
      <Figure aria-label="Row {row}, waist" value={edit @chart.sizes[i].fits.waist}/>
      <Figure aria-label="Row {row}, hips" value={edit @chart.sizes[i].fits.hips}/>
      <button
        type="button"
        class="ghost icon"
        aria-label="Remove row {row}"
        on.click={_ = @chart.sizes.remove(i)}
      >
        <Icon name={icons.x}/>
      </button>
    </div>
  }
  <div>
    <button type="button" on.click={add_size()}><Icon name={icons.plus}/>"Add a size"</button>
  </div>
}

view Figure(...input) {<div><input inputmode="decimal" required .../></div>}
