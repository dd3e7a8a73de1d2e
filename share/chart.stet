// Measurements, and the size chart that they're compared with.
import unicode

pub type Cm = Decimal(1)

// A form shows the message that follows each `where`.
pub type Girth = Cm where 40 <= it <= 250, "Enter centimeters, from 40 to 250."
pub type Limit = Cm where 0 <= it <= 30, "Enter centimeters, from 0 to 30."

pub type SizeName = Text
  where not it.is_blank() and it.char_count() <= 12, "Name the size in up to 12 characters."

pub table Point | label: Str {
  bust          | "Bust"
  waist         | "Waist"
  hips          | "Hips"
}

pub data Measurements { bust: Girth, waist: Girth, hips: Girth }

pub fn Measurements.at(self, point: Point) -> Girth {
  match point {
    :bust => @bust
    :waist => @waist
    :hips => @hips
  }
}

// How far a style can be altered at one point.
pub data Allowance { take_in: Limit, let_out: Limit }

pub data Allowances { bust: Allowance, waist: Allowance, hips: Allowance }

pub fn Allowances.at(self, point: Point) -> Allowance {
  match point {
    :bust => @bust
    :waist => @waist
    :hips => @hips
  }
}

// `fits` is the body that the size fits with no alteration. The id tells the editor's rows apart.
pub data ChartSize { key id: Int, name: SizeName, fits: Measurements }

pub type Sizes = List<ChartSize>
  where 1 <= it.size <= 40 and are_distinct(it), "List 1 to 40 sizes, each with a different name."

fn are_distinct(sizes: [ChartSize]) -> Bool {
  Set.of(sizes.map(size => size.id)).size == sizes.size
    and Set.of(sizes.map(size => unicode.name_key(size.name))).size == sizes.size
}

pub data Chart { allowances: Allowances, sizes: Sizes }
