// Exact fractions, for the coordinates of corners. Two lines through integer points seldom cross at
// one, and the fraction where they do cross can have nearly 200 bits.

import big { Integer }

// It's in lowest terms and its denominator is positive, so equal values are equal Fractions.
pub type Fraction { pub readonly numerator: Integer, pub readonly denominator: Integer }

pub Fraction is Equal

pub Fraction is Shown {
  fn text(self) -> Text {
    if @denominator.to_int() == 1 { "{@numerator}" } else { "{@numerator}/{@denominator}" }
  }
}

pub fn reduced(numerator: Integer, denominator: Integer) -> Fraction {
  require denominator.sign() > 0

  common = numerator.magnitude.gcd(denominator.magnitude).to_integer()
  top = numerator.div_rem_floor(common) else panic("a positive number's divisor isn't zero")
  bottom = denominator.div_rem_floor(common) else panic("a positive number's divisor isn't zero")
  Fraction { numerator: top.quotient, denominator: bottom.quotient }
}

// Returns the nearest float, for drawing.
pub fn Fraction.to_float(self) -> F64 {
  @numerator.divide_to_float(@denominator) else panic("a coordinate is within Int's range")
}
