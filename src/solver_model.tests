// A slow model of the solver, which follows the steps under "Marking and solving" in NOTES.md as a
// student would by hand. It writes out every product of each formula as it's shown, and starts its
// elimination afresh each time. It shares no algebra with the solver.
import big { Integer }
import sim { Sim }
import ./conditions { Condition }
import ./explain
import ./fraction { Fraction }
import ./helpers { filled_tableau }
import ./methods { Method }
import ./solver { Outcome }
import ./tableau { Cell, Tableau }

data Ratio { top: Integer, bottom: Integer }

fn ratio(top: Integer, bottom: Integer) -> Ratio {
  divisor = top.magnitude.gcd(bottom.magnitude).to_integer().mul_int(bottom.sign())
  [above, below] = [top, bottom].filter_map(part => part.div_rem_floor(divisor)) else panic("0/0")
  Ratio { top: above.quotient, bottom: below.quotient }
}

fn whole(number: Int) -> Ratio { ratio(Integer.from_int(number), Integer.from_int(1)) }

fn exactly(value: Fraction) -> Ratio { whole(value.numerator).over(whole(value.denominator)) }

fn Ratio.plus(self, other: Ratio) -> Ratio {
  ratio(@top.mul(other.bottom).add(other.top.mul(@bottom)), @bottom.mul(other.bottom))
}

fn Ratio.minus(self, other: Ratio) -> Ratio { @plus(other.times(whole(-1))) }

fn Ratio.times(self, other: Ratio) -> Ratio {
  ratio(@top.mul(other.top), @bottom.mul(other.bottom))
}

fn Ratio.over(self, other: Ratio) -> Ratio { ratio(@top.mul(other.bottom), @bottom.mul(other.top)) }

// An open factor is a marked cell, by its position, plus the rest of its row if it's a node.
type Factor = fixed(Ratio) | open(mark: Size, rest: Ratio)

type Student {
  tableau: Tableau,
  marks: List<Cell>,
  // Each has a coefficient for every mark and then a constant, and says that their sum is 0.
  equations: List<List<Ratio>> = [],
  values: Map<Cell, Ratio> = Map(),
}

// Finds the cells that have one possible value. Returns false if the equations conflict.
fn Student.eliminate(edit self) -> Bool {
  var left = copy @equations, pivots = List<List<Ratio>>()
  count = @marks.size
  for column in 0..count {
    at = left.find_where(row => not row[column].top.is_zero()) else continue
    pivot = left.remove(at)
    left = left.map(row => cleared(row, pivot, column))
    pivots = pivots.map(row => cleared(row, pivot, column)) + [pivot]
  }

  for row in pivots {
    [column] = List.filled_by(count, at => at).filter(at => not row[at].top.is_zero()) else continue
    @values[@marks[column]] = whole(0).minus(row[count]).over(row[column])
  }

  left.all(row => row[count].top.is_zero())
}

fn cleared(row: [Ratio], pivot: [Ratio], column: Size) -> List<Ratio> {
  multiple = row[column].over(pivot[column])
  List.filled_by(row.size, at => row[at].minus(multiple.times(pivot[at])))
}

fn Student.marks_in(self, row: Size) -> List<Cell> { @marks.filter(cell => cell.row == row) }

// Says that these cells add up to what they do now.
fn Student.keep_sum(edit self, cells: [Cell]) {
  var constant = whole(0)
  for cell in cells { constant = constant.minus(exactly(@tableau.at(cell))) }
  @equations.push(@marks.map(mark => whole(if cells.has(mark) { 1 } else { 0 })) + [constant])
}

fn Student.cell(self, row: Size, column: Size) -> Factor {
  if column >= row { return :fixed(whole(0)) }
  cell = Cell { row, column }
  mark = @marks.find(cell) else return :fixed(exactly(@tableau.at(cell)))
  if @values.get(cell) is some(value) { :fixed(value) } else { :open(mark, whole(0)) }
}

fn Student.node(self, row: Size) -> Factor {
  var node = whole(0)
  for value in @tableau.rows[row] { node = node.plus(exactly(value)) }
  [moving] = @marks_in(row) else return :fixed(node)
  rest = node.minus(exactly(@tableau.at(moving)))
  match @cell(row, moving.column) {
    :fixed(value) => :fixed(rest.plus(value))
    :open(mark, _) => :open(mark, rest)
  }
}

// Returns the factors of a formula such as "Σ bi ci² aij cj", with i, j, k and l at these stages.
fn Student.factors(self, formula: Str, stages: [Size]) -> List<Factor> {
  formula.words().list()[1..].flat_map(word => {
    first = stages[word[1] - 'i']
    power = (["²", "³", "⁴"].find(word[2..]) else -1) + 2
    List.filled(power, match word[0] {
      'a' => @cell(first, stages[word[2] - 'i'])
      'b' => @cell(@tableau.stages(), first)
      else => @node(first)
    })
  })
}

// Returns none unless the condition is linear.
fn Student.equation(self, condition: Condition) -> List<Ratio>? {
  formula = explain.formula(condition.tree)
  (stages, indexes) = (@tableau.stages(), "ijkl".bytes.count(index => formula.has(index)))
  var equation = @marks.map(_ => whole(0)) + [whole(0).minus(exactly(condition.required))]
  for choice in 0..stages.pow(indexes) {
    factors = @factors(formula, List.filled_by(indexes, at => choice / stages.pow(at) % stages))
    if factors.has(:fixed(whole(0))) { continue }
    if factors.count(factor => factor is :open(_, _)) >= 2 { return none }
    var product = whole(1)
    for factor in factors {
      if factor is :fixed(value) { product = product.times(value) }
    }

    if factors.first_where(factor => factor is :open(_, _)) is some(:open(mark, rest)) {
      equation[mark] = equation[mark].plus(product)
      product = product.times(rest)
    }

    equation[@marks.size] = equation[@marks.size].plus(product)
  }

  equation
}

fn Student.first_open(self) -> Cell? {
  open = @marks.filter(cell => not @values.has(cell)).sorted_by(cell => (cell.row, cell.column))
  weights = @tableau.stages()
  open.first_where(cell => cell.row < weights and @marks_in(cell.row).size == 1)
    else open.first_where(cell => cell.row == weights)
    else open.first()
}

fn by_hand(tableau: Tableau, marks: [Cell], order: Int) -> Outcome {
  var student = Student { tableau, marks }, kept = List<Cell>()
  for row in 0..tableau.stages() {
    if student.marks_in(row).size >= 2 { student.keep_sum(student.marks_in(row)) }
  }

  var unused = conditions.judge(tableau).conditions.filter(each => each.tree.order() <= order)
  loop {
    if unused.find_where(each => student.equation(each) is not none) is some(at) {
      condition = unused.remove(at)
      student.equations.push(student.equation(condition) else panic("it's linear"))
      if student.eliminate() { continue }
      return if kept.is_empty() { :impossible(condition.tree) } else { :not_found(kept) }
    }

    cell = student.first_open() else break
    kept.push(cell)
    student.keep_sum([cell])
    expect student.eliminate()
  }

  var answer = tableau
  for cell, value in student.values {
    typed = fraction.parse("{value.top}/{value.bottom}") catch _ { return :overflow }
    answer = answer.with_cell(cell, typed)
  }

  asked = conditions.judge(answer).conditions.filter(each => each.tree.order() <= order)
  if asked.any(each => each.outcome is :overflow) { :overflow } else { :solved(answer, kept) }
}

// Few values, with many zeros, so that nodes are often equal and products often cancel.
const values = ["0", "0", "0", "1", "1", "-1", "1/2", "1/2", "1/3", "2/5", "-3/4", "1/3000000019"]

// Marks a few of the cells, or most of them, in no particular order.
fn drawn_marks(tableau: Tableau) -> List<Cell> {
  share = 1 + Sim.below(6)
  var marks = List<Cell>()
  for row in 1..=tableau.stages() {
    for column in 0..row {
      if Sim.below(6) < share {
        marks.insert(Sim.below(marks.size + 1), Cell { row, column })
      }
    }
  }

  marks
}

test "the solver does what a student would" (stages: u8, order: u8) {
  set_time_limit(120s)
  tableau = filled_tableau(1 + stages % 6, (_, _) => sim.one_of(values))
  marks = drawn_marks(tableau)
  wanted = 1 + order % min(tableau.stages() + 1, 5)
  expect solver.solve(tableau, marks, wanted) == by_hand(tableau, marks, wanted)
}

test "a well-known method with its marked cells spoiled is never called impossible" (
  method: Method,
) {
  set_time_limit(120s)
  var tableau = method.tableau()
  (marks, order) = (drawn_marks(tableau), conditions.judge(tableau).order)
  for cell in marks {
    shift = fraction.parse(sim.one_of(["0", "1", "-1/2", "2/3"]))
    tableau = tableau.with_cell(cell, tableau.at(cell).add(shift))

    // Another mark in the same row of a makes up for it, to keep the node.
    other = marks.first_where(each => each.row == cell.row and each != cell) else continue
    if cell.row < tableau.stages() {
      tableau =
        tableau.with_cell(other, tableau.at(other).add(shift.multiply(fraction.parse("-1"))))
    }
  }

  outcome = solver.solve(tableau, marks, order)
  expect outcome is not :impossible(_) and outcome == by_hand(tableau, marks, order)
}
