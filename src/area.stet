// An exact area.

import big

// A shape with integer corners has an area that's a whole number of halves. It can be too large
// even for an i128.
pub data Area { doubled: big.Nat }

// The nearest float, which is exact for areas up to 2^52.
pub fn Area.to_float(self) -> F64 {
  (@doubled.to_integer().to_float() else panic("a face's area is under 2^128")) / 2.0
}

// Prints every digit, as in "12" or "12.5".
Area is Shown {
  fn text(self) -> Text {
    half = if @doubled.is_odd() { ".5" } else { "" }
    "{@doubled.shr(1)}{half}"
  }
}
