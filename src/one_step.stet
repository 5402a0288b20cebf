// One step of a method on y' = λy, in exact fractions, for claims to use. None of this runs.
import ./exact { Exact, product, sum, whole }
import ./tableau { Tableau }
import ./weights { exact_dot }

// Starting from y = 1, with z = hλ, each stage is 1 + z times the sum of a[i][j] times stage j.
pub spec fn stage_values(tableau: Tableau, z: Exact, count: Int) -> [Exact] {
  require 0 <= count <= tableau.rows.size
  claim result.size == count

  if count == 0 { return [] }
  earlier = stage_values(tableau, z, count - 1)
  earlier + [sum(whole(1), product(z, exact_dot(tableau.rows[count - 1], earlier, count - 1)))]
}

// Returns what the step multiplies y by. The weights b combine the stages just as a row of a does.
pub spec fn growth(tableau: Tableau, z: Exact) -> Exact {
  stage_values(tableau, z, tableau.rows.size)[tableau.stages()]
}
