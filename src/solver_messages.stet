// What the student is told about solving.
import ./explain
import ./fraction
import ./tableau { Cell, Tableau }
import ./trees { Tree }

// More names than this are only counted, so that a message leaves room for the page.
const most_names = 20

pub const nothing_marked = "Nothing is marked. Space marks a cell to solve for."

pub fn has_order_already(awarded: Int) -> Text { "The table has order {awarded} already." }

pub fn solved(answer: Tableau, order: Int, awarded: Int, kept: [Cell]) -> Text {
  var text = "Solved for order {order}."
  if awarded > order { text.add(" It even has order {awarded}.") }
  if not kept.is_empty() {
    text.add(" {kept_values(answer, kept)}, and other choices can give another method.")
  }

  text
}

pub fn impossible(order: Int, conflict: Tree) -> Text {
  required = fraction.one_over(conflict.density())
  "Impossible: no values of the marked cells give order {order} with these nodes. "
    + "One condition in the conflict is {explain.formula(conflict)} = {required}."
}

pub fn not_found(tableau: Tableau, order: Int, kept: [Cell]) -> Text {
  "Not found: the conditions for order {order} conflict after {kept_values(tableau, kept)}. "
    + "Other values there may work."
}

pub fn overflow(order: Int) -> Text {
  "Overflow: the answer for order {order} has a value or a condition that's too large to be held "
    + "exactly. The table is unchanged."
}

// Returns a clause such as "b1 and b2 kept their values".
fn kept_values(tableau: Tableau, kept: [Cell]) -> Text {
  var names = kept.first_items(most_names).map(cell => tableau.name_of(cell))
  if kept.size > most_names { names.push("{kept.size - most_names} more") }
  last = names.pop() else panic("a cell was kept")
  if names.is_empty() { return "{last} kept its value" }
  "{names.join(", ")} and {last} kept their values"
}
