import ./conditions
import ./helpers { number, with_marks }
import ./methods { Method }

test "with nothing marked, each weight is the one that the conditions have" {
  tableau = each(Method.all).tableau()
  for condition in conditions.judge(tableau).conditions {
    actual = if condition.outcome is :differs(value) { value } else { condition.required }
    expect Worksheet.new(tableau, []).weight(condition.tree) == linear.constant(actual)
  }
}

test "a cell is fixed once the equations leave it one value" {
  (tableau, marks) = with_marks("1/4; 0? 0?")
  var sheet = Worksheet.new(tableau, marks)
  expect sheet.equate(sheet.weight(:leaf) else panic("it's linear"), number("1"))
  expect not sheet.at(marks[0]).is_constant() and not sheet.at(marks[1]).is_constant()
  expect sheet.equate(sheet.weight(:graft(:leaf, :leaf)) else panic("it's linear"), number("1/2"))
  expect sheet.rows[2] == [number("-1"), number("2")]
  expect sheet.equate(number("2"), number("2")) and not sheet.equate(number("2"), number("3"))
}

test "a node follows its cells" {
  (tableau, marks) = with_marks("0; 1 0?; 0 0 1")
  var sheet = Worksheet.new(tableau, marks)
  expect not sheet.nodes[2].is_constant()
  expect sheet.equate(sheet.at(marks[0]), number("1/2")) and sheet.nodes[2] == number("3/2")
}
