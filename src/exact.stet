// Rational numbers of any size, as claims describe them. Nothing here is reduced or can overflow,
// and none of it runs.

pub spec data Exact { top: Int, bottom: Int }

pub spec fn whole(number: Int) -> Exact { Exact { top: number, bottom: 1 } }

pub spec fn sum(x: Exact, y: Exact) -> Exact {
  Exact { top: x.top * y.bottom + y.top * x.bottom, bottom: x.bottom * y.bottom }
}

pub spec fn product(x: Exact, y: Exact) -> Exact {
  Exact { top: x.top * y.top, bottom: x.bottom * y.bottom }
}

pub spec fn raised(x: Exact, power: Int) -> Exact {
  Exact { top: x.top.power(power), bottom: x.bottom.power(power) }
}

pub spec fn size_of(x: Exact) -> Exact { Exact { top: max(x.top, -x.top), bottom: x.bottom } }

// Returns x / 10^exponent. The exponent may be negative.
pub spec fn over_ten_to(x: Exact, exponent: Int) -> Exact {
  if exponent < 0 {
    Exact { top: x.top * 10.power(-exponent), bottom: x.bottom }
  } else {
    Exact { top: x.top, bottom: x.bottom * 10.power(exponent) }
  }
}

pub spec fn same(x: Exact, y: Exact) -> Bool {
  x.bottom > 0 and y.bottom > 0 and x.top * y.bottom == y.top * x.bottom
}

pub spec fn at_most(x: Exact, y: Exact) -> Bool {
  x.bottom > 0 and y.bottom > 0 and x.top * y.bottom <= y.top * x.bottom
}

pub proof fn same_is_transitive(x: Exact, y: Exact, z: Exact) {
  require same(x, y), same(y, z)
  claim same(x, z)
}
