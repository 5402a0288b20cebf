// The two ways to write the numbers in the table and the conditions.
import ./decimals
import ./fraction { Fraction }

pub type Notation = fractions | decimals

pub fn Notation.other(self) -> Notation {
  if self is :fractions { :decimals } else { :fractions }
}

pub fn Notation.write(self, value: Fraction) -> Text {
  match self {
    :fractions => "{value}"
    :decimals => decimals.text(value)
  }
}
