import ../../share/chart { Measurements }

// No scene can reach this entry, since it takes an early release's data.
expect sentence(:caught_up(Measurements { bust: 92, waist: 72, hips: 100 }))
  == "Updated to bust 92.0, waist 72.0, hips 100.0 cm, since a fitting for another gown had replaced its measurements"
