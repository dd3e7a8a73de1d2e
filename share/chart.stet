// Measurements, and the size chart that they're compared with.
import bytes { Bytes }
import unicode

pub type Cm = Decimal(1)

// A form shows the message that follows each `where`.
pub type Girth = Cm where 40 <= it <= 250, "Enter centimeters, from 40 to 250."
pub type Limit = Cm where 0 <= it <= 30, "Enter centimeters, from 0 to 30."

pub type SizeName = Text
  where not it.is_blank() and it.char_count() <= 12, "Name the size in up to 12 characters."

pub table Point | label: Str {
  bust          | "Bust"
  waist         | "Waist"
  hips          | "Hips"
}

pub data Measurements { bust: Girth, waist: Girth, hips: Girth }

pub fn Measurements.at(self, point: Point) -> Girth {
  match point {
    :bust => @bust
    :waist => @waist
    :hips => @hips
  }
}

// How far a style can be altered at one point.
pub data Allowance { take_in: Limit, let_out: Limit }

pub data Allowances { bust: Allowance, waist: Allowance, hips: Allowance }

pub fn Allowances.at(self, point: Point) -> Allowance {
  match point {
    :bust => @bust
    :waist => @waist
    :hips => @hips
  }
}

// `fits` is the body that the size fits with no alteration.
pub data GownSize { name: SizeName, fits: Measurements }

// Confirmations that were saved by the first release also have the id of the size's row.
pub GownSize is Bytes { removed = ["id"] }

// A row of a chart. Its id only tells the editor's rows apart, so a gown keeps just its `size`.
pub data ChartSize { key id: Int, name: SizeName, fits: Measurements }

pub fn ChartSize.size(self) -> GownSize {
  // The claims about sizing read a chart through this too.
  claim result.name == @name and result.fits == @fits

  GownSize { name: @name, fits: @fits }
}

pub type Sizes = List<ChartSize>
  where 1 <= it.size <= 40 and are_distinct(it), "List 1 to 40 sizes, each with a different name."

fn are_distinct(sizes: [ChartSize]) -> Bool {
  Set.of(sizes.map(size => size.id)).size == sizes.size
    and Set.of(sizes.map(size => unicode.name_key(size.name))).size == sizes.size
}

pub data Chart { allowances: Allowances, sizes: Sizes }
