// Well-known methods, to start from.
import ./fraction
import ./tableau { Tableau }

pub table Method | title: Str {
  euler          | "Euler"
  midpoint       | "Midpoint"
  heun           | "Heun"
  kutta          | "Kutta's third order"
  shu_osher      | "Shu-Osher"
  classic        | "Classic Runge-Kutta"
  three_eighths  | "Three-eighths rule"
  butcher        | "Butcher's fifth order"
  dormand_prince | "Dormand-Prince"
}

// Dormand-Prince's seventh stage is left out, since it only serves to estimate the error.
fn Method.rows(self) -> List<Str> {
  match self {
    :euler => ["1"]
    :midpoint => ["1/2", "0 1"]
    :heun => ["1", "1/2 1/2"]
    :kutta => ["1/2", "-1 2", "1/6 2/3 1/6"]
    :shu_osher => ["1", "1/4 1/4", "1/6 1/6 2/3"]
    :classic => ["1/2", "0 1/2", "0 0 1", "1/6 1/3 1/3 1/6"]
    :three_eighths => ["1/3", "-1/3 1", "1 -1 1", "1/8 3/8 3/8 1/8"]
    :butcher => [
      "1/4",
      "1/8 1/8",
      "0 -1/2 1",
      "3/16 0 0 9/16",
      "-3/7 2/7 12/7 -12/7 8/7",
      "7/90 0 16/45 2/15 16/45 7/90",
    ]
    :dormand_prince => [
      "1/5",
      "3/40 9/40",
      "44/45 -56/15 32/9",
      "19372/6561 -25360/2187 64448/6561 -212/729",
      "9017/3168 -355/33 46732/5247 49/176 -5103/18656",
      "35/384 0 500/1113 125/192 -2187/6784 11/84",
    ]
  }
}

pub fn Method.tableau(self) -> Tableau { written(@rows()) }

pub fn recognize(tableau: Tableau) -> Method? {
  Method.all.first_where(method => method.tableau() == tableau)
}

// Builds a tableau that's written in the source, from the second row of a down to b.
pub fn written(lines: [Str]) -> Tableau {
  var rows: List<List<fraction.Fraction>> = [[]]
  for line in lines {
    rows.push(line.words().map(word => fraction.parse(word) catch _ { panic("not a fraction") }))
  }

  Tableau.from_rows(rows) else panic("not a triangle")
}

expect Method.all.map(method => method.tableau().stages()) == [1, 2, 2, 3, 3, 4, 4, 6, 6]
