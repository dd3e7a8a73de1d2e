// A drawing of a gown on a dress form. It's 200 wide and 300 high, with the waist at a height
// of 112.
import ../../share/style { Look, Neckline, Silhouette }
import ./wording

pub view Sketch(look: Look, ...div) {
  <div class="sketch shade-{look.shade.name}" ...>
    <svg viewBox="0 0 200 300" role="img" aria-label={wording.look(look)}>
      <ellipse class="shadow" cx="100" cy="283" rx="74" ry="7"/>
      <path class="form" d={dress_form}/>
      <path class="cloth" d={bodice(look.neckline)}/>
      <path class="cloth" d={skirt(look.silhouette)}/>
      <path class="folds" d={folds(look.silhouette)}/>
      <path class="sash" d={sash(look.silhouette)}/>
    </svg>
  </div>
}

const dress_form =
  "M97 14h6v6h4l1 14q6 8 19 11q5 3 3 12l-8 18l-8 37h-28l-8-37l-8-18q-2-9 3-12q13-3 19-11l1-14h4z"

table bodice(neckline: Neckline) -> Str {
  :sweetheart   => "M76 70q11-13 24 2q13-15 24-2c1 16-8 24-9 43h-30c-1-19-10-27-9-43z"
  :v_neck       => "M77 43l8-3l15 42l15-42l8 3q-3 16 1 30c0 14-8 22-9 40h-30c-1-18-9-26-9-40q4-14 1-30z"
  :bateau       => "M73 44l6-2q21 11 42 0l6 2q-6 14-3 29c0 14-8 22-9 40h-30c-1-18-9-26-9-40q3-15-3-29z"
  :off_shoulder => "M67 56q17 2 33 10q16-8 33-10l1 12l-10 4c0 15-8 23-9 41h-30c-1-18-9-26-9-41l-10-4z"
}

table skirt(silhouette: Silhouette) -> Str {
  :a_line    => "M85 112h30q14 24 57 164q-18 9-36 6q-36 10-72 0q-18 3-36-6q43-140 57-164z"
  :ball_gown => "M85 112h30q60 14 76 162q-22 12-45 8q-46 11-92 0q-23 4-45-8q16-148 76-162z"
  :empire    => "M79 90h42q14 70 27 188q-24 9-48 6q-24 3-48-6q13-118 27-188z"
  :mermaid   => "M85 112h30q13 20 11 44q-2 26-10 52q12 40 48 68q-32 12-64 8q-32 4-64-8q36-28 48-68q-8-26-10-52q-2-24 11-44z"
  :sheath    => "M85 112h30q13 20 11 44q-5 60 2 124q-28 8-56 0q7-64 2-124q-2-24 11-44z"
}

table folds(silhouette: Silhouette) -> Str {
  :a_line    => "M92 124q-14 70-28 158M108 124q14 70 28 158M99 150q-4 70-3 134"
  :ball_gown => "M90 118q-30 50-36 164M110 118q30 50 36 164M97 122q-12 70-12 163M103 122q12 70 12 163"
  :empire    => "M88 100q-8 90-14 182M112 100q8 90 14 182M100 102v181"
  :mermaid   => "M84 208q16 6 32 0M91 214q-6 36-26 68M109 214q6 36 26 68M100 216v67"
  :sheath    => "M93 122q-5 70-3 160M108 170q-1 60 3 112"
}

table sash(silhouette: Silhouette) -> Str {
  :empire => "M78.5 87h43l-.5 6h-42z"
  else    => "M84 108h32v6h-32z"
}
