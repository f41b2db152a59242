// Design tools give fractions of a pixel, and a mirror only adds up if they're kept. Sums of these
// are exact, which sums of floats aren't.
pub type Pixels = Decimal(4)

// To the nearest hundredth, as a design tool shows it.
pub fn Pixels.shown(self) -> Text {
  rounded = @round(2, :half_up) else panic("no layout is that large")
  rounded.in_full()
}

pub fn Pixels.in_full(self) -> Text { @text().without_trailing_zeros() }
