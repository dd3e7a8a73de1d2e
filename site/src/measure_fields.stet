// What the fitter's two forms share.
import editing { Draft }
import ../../share/chart { Girth, Measurements }
import ../../src/summaries { Summary }

// Anyone can choose any name, so this has her address too.
pub view BrideHeading(title: Str, order: Summary) {
  <title>{title}</title>
  <hgroup>
    <h1>{title}</h1>
    <p class="email">{order.email}</p>
    <p>"For {order.style}"</p>
  </hgroup>
}

pub view BodyFields(edit body: Draft<Measurements>, previous: Measurements?) {
  <Tape
    label="Bust"
    hint="Around the fullest part"
    was={previous?.bust}
    value={edit @body.bust}
    autofocus
  />
  <Tape label="Waist" hint="At the natural waist" was={previous?.waist} value={edit @body.waist}/>
  <Tape label="Hips" hint="Around the fullest part" was={previous?.hips} value={edit @body.hips}/>
}

pub view NoteField() {
  <div>
    <label>
      "Note"
      <textarea name="note" rows="2" data-never-store=""></textarea>
      <small>"The bride and the cutter both see this."</small>
    </label>
  </div>
}

// A workroom's tablet is shared, so what's typed here isn't kept on it.
pub view Tape(label: Str, hint: Str, was: Girth? = none, ...input) {
  <div>
    <label>
      {label}
      <span class="input">
        <input
          aria-label={label}
          inputmode="decimal"
          autocomplete="off"
          required
          data-never-store=""
          ...
        />
        <span>"cm"</span>
      </span>
      <small>
        "{hint}."
        if was is some(girth) { " Last time it was {girth} cm." }
      </small>
    </label>
  </div>
}
