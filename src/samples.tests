// The styles that the tests use.
import time
import ../share/chart { Allowance, Allowances, Chart, ChartSize, Girth, Measurements }
import ../share/pricing { Prices }
import ../share/style { Design, Look }

pub fn body(bust: Girth, waist: Girth, hips: Girth) -> Measurements {
  Measurements { bust, waist, hips }
}

pub fn day(text: Str) -> time.Date { time.Date.parse(text) else panic("not a date") }

// No two of its limits or prices are alike, so that mixing them up changes an answer.
pub fn aurelia() -> Design {
  Design {
    name: "Aurelia",
    description: "Silk mikado, with a boned bodice and a sweep train.",
    look: Look { silhouette: :a_line, neckline: :sweetheart, shade: :ivory },
    prices: Prices { gown: 1800, per_cm_altered: 12.50, custom_pattern: 450 },
    chart: Chart {
      allowances: Allowances {
        bust: Allowance { take_in: 4, let_out: 1.5 },
        waist: Allowance { take_in: 5, let_out: 2 },
        hips: Allowance { take_in: 6, let_out: 3 },
      },
      sizes: [
        ChartSize { id: 1, name: "6", fits: body(86, 66, 94) },
        ChartSize { id: 2, name: "8", fits: body(90, 70, 98) },
        ChartSize { id: 3, name: "10", fits: body(94, 74, 102) },
      ],
    },
  }
}

// Its figures are easy to work by hand, since every point has the same limits.
pub fn aria() -> Design {
  allowed = Allowance { take_in: 5, let_out: 2 }
  Design {
    ..aurelia(),
    name: "Aria",
    look: Look { silhouette: :sheath, neckline: :bateau, shade: :ivory },
    chart: Chart {
      allowances: Allowances { bust: allowed, waist: allowed, hips: allowed },
      sizes: [
        ChartSize { id: 1, name: "8", fits: body(88, 68, 96) },
        ChartSize { id: 2, name: "10", fits: body(92, 72, 100) },
      ],
    },
  }
}
