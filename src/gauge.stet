// The two track widths. Each country has one, so a gauge also names a side of the border.

pub table Gauge | country: Str | side: Str {
  standard      | "Westmark"   | "west"
  broad         | "Ostland"    | "east"
}

pub table Gauge.other(self) -> Gauge {
  :standard => :broad
  :broad    => :standard
}

// One value for each side of the border.
pub data Sides<T> { standard: T, broad: T }

pub fn both<T: Copy>(value: T) -> Sides<T> { Sides { standard: value, broad: value } }

pub fn Sides.on(self, gauge: Gauge) -> edit T {
  if gauge is :standard { @standard } else { @broad }
}

pub fn per_side<T: Copy>(value: fn(Gauge) -> T) -> Sides<T> {
  Sides { standard: value(:standard), broad: value(:broad) }
}
