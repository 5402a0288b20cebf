import ./fraction { Fraction }
import ./helpers { drawn_tableau }
import ./methods { Method, written }

fn results_for(tableau: Tableau) -> Results {
  json.parse(encode(Analysis.of(tableau))).at("results").decode<Results>()
}

test "the file has the method's order, failed conditions, stable step sizes and errors" {
  results = results_for(Method.midpoint.tableau())
  expect results.c == ["0", "1/2"] and results.order == 2 and not results.next_order_undecided
  expect results.conditions[2] == ConditionResult {
    order: 3,
    sum: "Σ bi ci²",
    outcome: "fails",
    required: "1/3",
    actual: "1/4",
    cells: ["a21", "b2"],
  }

  expect results.stability_polynomial == ["1", "1", "1/2"]
  expect results.stable_step_sizes == [StableRange { from: 0.0, to: 2.0 }]
  expect results.errors.size == 5 and results.errors[0].equation == "y' = -y"

  // After five steps, y is 0.82^5 and should be 1/e.
  run = results.errors[0].runs[0]
  expect run.step_size == 0.2 and not run.overflow
  expect run.largest_error is some(error) and error.is_near(0.82.powi(5) - (-1.0).exp(), 1e-12)
}

test "overflows are saved as overflows" {
  results = results_for(written(["0", "9223372036854775807 1", "9223372036854775807 1 1"]))
  expect results.c[2] == "overflow" and results.order == 0 and results.next_order_undecided
  expect results.conditions[0].outcome == "overflow" and results.conditions[0].actual is none

  // Each step multiplies y by about 10^18, so only the run of ten steps stays below 10^308.
  expect results.errors[0].runs.map(run => run.overflow) == [false, true, true, true]
  expect results.errors[0].runs.all(run => run.overflow == (run.largest_error is none))
}

test "any table comes back exactly" (cells: [Fraction; 10]) {
  texts = cells.map(cell => "{cell}")
  tableau = drawn_tableau(texts)
  expect decode(encode(Analysis.of(tableau))) == tableau
}

test "a file can be written by hand, and its results aren't believed" {
  expect decode(`{"a": [[], ["0.5"]], "b": ["0", "1"]}`) == Method.midpoint.tableau()
  expect decode(`{"a": [[]], "b": ["1"], "results": {"order": 5}}`) == Method.euler.tableau()
}

test "a file that isn't a method is refused" {
  expect decode("shopping list") fails Unreadable.not_a_method(_)
  expect decode(`{"a": [[]], "b": ["1"], "c": ["1"]}`) fails Unreadable.not_a_method(_)
  expect decode(`{"a": [[]], "b": ["1/0"]}`) fails Unreadable.not_a_fraction("1/0", _)
  expect decode(`{"a": [["1"]], "b": ["1"]}`) fails Unreadable.not_a_triangle
  expect decode(`{"a": [], "b": []}`) fails Unreadable.not_a_triangle
}
