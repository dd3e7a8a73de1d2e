// The chart that a new style starts from, and the next size up from one that's listed.
import ../../share/chart { Allowance, Allowances, Chart, ChartSize, Cm, Girth, Measurements }

const usual_step: Cm = 4

pub fn usual_chart() -> Chart {
  Chart {
    allowances: Allowances {
      bust: Allowance { take_in: 4, let_out: 1.5 },
      waist: Allowance { take_in: 5, let_out: 2 },
      hips: Allowance { take_in: 5, let_out: 2 },
    },
    sizes: [
      ChartSize { id: 1, name: "2", fits: Measurements { bust: 82, waist: 62, hips: 90 } },
      ChartSize { id: 2, name: "4", fits: Measurements { bust: 86, waist: 66, hips: 94 } },
      ChartSize { id: 3, name: "6", fits: Measurements { bust: 90, waist: 70, hips: 98 } },
      ChartSize { id: 4, name: "8", fits: Measurements { bust: 94, waist: 74, hips: 102 } },
      ChartSize { id: 5, name: "10", fits: Measurements { bust: 98, waist: 78, hips: 106 } },
      ChartSize { id: 6, name: "12", fits: Measurements { bust: 102, waist: 82, hips: 110 } },
    ],
  }
}

// Returns none if that would be larger than a chart can hold.
pub fn next_size_up(fits: Measurements) -> Measurements? {
  Measurements {
    bust: try Girth.of(fits.bust + usual_step),
    waist: try Girth.of(fits.waist + usual_step),
    hips: try Girth.of(fits.hips + usual_step),
  }
}
