// The JSON file that holds a method and its results. Only a and b are read back. The results are
// worked out afresh, so editing the file can't award an order.
import json { Json }
import ./analysis { Analysis }
import ./conditions { Condition }
import ./experiments { Measurement }
import ./explain
import ./fraction
import ./tableau { Tableau }

// Fractions are written as text, so that no reader rounds them.
data SavedMethod { a: List<List<Text>>, b: List<Text>, results: json.RawJson? }

SavedMethod is Json { is_saved = true }

data Results is Json {
  c: List<Text>,
  order: Int,
  next_order_undecided: Bool,
  conditions: List<ConditionResult>,
  stability_polynomial: List<Text>,
  stable_step_sizes: List<StableRange>,
  errors: List<EquationResult>,
}

data ConditionResult {
  order: Int,
  sum: Text,
  outcome: Text,
  required: Text,
  actual: Text?,
  cells: List<Text>,
}

data StableRange { from: F64, to: F64? }

data EquationResult {
  equation: Text,
  start: List<F64>,
  end_time: F64,
  runs: List<RunResult>,
  observed_order: F64?,
}

data RunResult { step_size: F64, overflow: Bool, largest_error: F64? }

pub type Unreadable =
  | not_a_method(json.Error)
  | not_a_fraction(text: Text, reason: fraction.ParseError)
  | not_a_triangle

pub Unreadable is Shown {
  fn text(self) -> LogLine {
    match self {
      :not_a_method(e) => "{e}"
      :not_a_fraction(text, :overflow) => "overflow: {text} has too many digits to be held exactly"
      :not_a_fraction(text, _) => "{text} isn't a fraction"
      :not_a_triangle =>
        "a needs rows of 0, 1, 2 … cells, and b needs a cell for each of those rows"
    }
  }
}

pub fn encode(analysis: Analysis) -> Text {
  rows = analysis.tableau.rows.map(row => row.map(cell => "{cell}"))
  stages = analysis.tableau.stages()
  results = json.encode_raw(results_of(analysis))
  json.pretty(json.encode(SavedMethod { a: rows[..stages], b: rows[stages], results })) + "\n"
}

pub fn decode(contents: [u8]) -> Tableau {
  method = json.decode_saved<SavedMethod>(contents) catch e { fail Unreadable.not_a_method(e) }
  rows = (method.a + [method.b]).map(row => row.map(text => fraction.parse(text) catch e {
    fail Unreadable.not_a_fraction(text, e)
  }))

  Tableau.from_rows(rows) else fail Unreadable.not_a_triangle
}

fn results_of(analysis: Analysis) -> Results {
  Analysis { tableau, verdict, stability, measurements } = analysis
  Results {
    c: List.filled_by(tableau.stages(), stage => tableau.node_text(stage, :fractions)),
    order: verdict.order,
    next_order_undecided: verdict.is_undecided(),
    conditions: verdict.conditions.map(condition => condition_result(tableau, condition)),
    stability_polynomial: stability.coefficients.map(coefficient => "{coefficient}"),
    stable_step_sizes: stability.ranges.map(range => StableRange {
      from: range.from,
      to: range.to,
    }),
    errors: measurements.map(measurement => equation_result(measurement)),
  }
}

fn condition_result(tableau: Tableau, condition: Condition) -> ConditionResult {
  outcome: Text = match condition.outcome {
    :holds => "holds"
    :differs(_) => "fails"
    :overflow => "overflow"
  }

  ConditionResult {
    order: condition.tree.order(),
    sum: explain.formula(condition.tree),
    outcome,
    required: "{condition.required}",
    actual: condition.actual().map(value => "{value}"),
    cells: explain.cell_names(tableau, condition.tree),
  }
}

fn equation_result(measurement: Measurement) -> EquationResult {
  EquationResult {
    equation: measurement.equation.formula,
    start: measurement.equation.solution(0.0),
    end_time: experiments.end_time,
    runs: List.filled_by(measurement.errors.size, run => RunResult {
      step_size: experiments.step_size(experiments.step_counts[run]),
      overflow: measurement.errors[run] is none,
      largest_error: measurement.errors[run],
    }),
    observed_order: measurement.observed_order(),
  }
}
