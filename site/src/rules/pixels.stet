// Design tools give fractions of a pixel, and a mirror only adds up if they're kept. Sums of these
// are exact, which sums of floats aren't.
pub type Pixels = Decimal(4)

// Slips are judged to the nearest hundredth, as they're shown. A float's stray digits don't count.
pub fn is_within(a: Pixels, b: Pixels, most: Pixels) -> Bool { (a - b).abs() < most + 0.005 }

// Lengths in a design seldom add up exactly, so compare them with this, and not with `==`.
pub fn is_near(a: Pixels, b: Pixels) -> Bool { is_within(a, b, 0.5) }

// Half a pixel is always ignored, and so is a slip of `tolerance` pixels or fewer.
pub fn is_ignored(slip: Pixels, tolerance: Size) -> Bool {
  is_within(slip, 0, max(Pixels(tolerance), 0.5))
}

pub fn is_past(a: Pixels, b: Pixels) -> Bool { a > b and not is_near(a, b) }

// To the nearest hundredth, as a design tool shows it.
pub fn Pixels.shown(self) -> Text {
  rounded = @round(2, :half_up) else panic("no layout is that large")
  rounded.in_full()
}

pub fn Pixels.in_full(self) -> Text { @text().without_trailing_zeros() }
