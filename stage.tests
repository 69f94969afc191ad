import ./dam { Week }
import ./samples { dry, spells_dam, wet }

// A week that brings 5 units three times in four, and otherwise 2.
fn wet_or_dry(required_flow: Units = 0, shortage_cost: F64 = 0.0) -> Week {
  inflows = [(5, 2.0), (2, 1.0), (5, 1.0)].map(((units, weight)) => Inflow { units, weight })
  Week { inflows, required_flow, max_release: 4, shortage_cost }
}

fn solve_alone(number: Size, week: Week, later: [F64], earn: fn(Proposal) -> F64?) -> Stage {
  stages = solve(number, week.with_one_condition(), later.size - 1, [copy later], earn)
  expect stages.size == 1
  stages[0]
}

fn ten_a_unit(proposal: Proposal) -> F64? { 10.0 * F64(proposal.release) }

test "unsorted and repeated inflows become columns, with one for no inflow" {
  stage = solve_alone(0, wet_or_dry(), [0.0, 1.0], ten_a_unit)
  expect stage.inflows == [0, 2, 5]
  expect stage.rows.map(row => row.map(offer => offer.release)) == [[0, 2, 4], [1, 3, 4]]
  expect stage.values == [0.25 * 20.0 + 0.75 * 41.0, 0.25 * 30.0 + 0.75 * 41.0]
}

test "an inflow that isn't in the table goes by the next drier one" {
  stage = solve_alone(0, wet_or_dry(), [0.0, 1.0], ten_a_unit)
  expect [0, 1, 2, 4, 5, 900].map(inflow => stage.entry(1, inflow).release) == [1, 1, 3, 3, 4, 4]
}

test "each unit of shortage has its cost" {
  stage = solve_alone(0, wet_or_dry(4, 100.0), [0.0, 1.0], ten_a_unit)
  expect stage.values == [0.25 * (20.0 - 200.0) + 0.75 * 41.0, 0.25 * (30.0 - 100.0) + 0.75 * 41.0]
}

test "a storage at which every release is rejected is an error" {
  expect solve_alone(7, wet_or_dry(), [0.0, 1.0], asked => if asked.storage == 1 {
    none
  } else {
    0.0
  }) fails :no_release(problem.State { week: 7, storage: 1 })
}

test "some release has to be possible with no inflow" {
  expect solve_alone(7, wet_or_dry(), [0.0, 1.0], asked => if asked.release == 0 {
    none
  } else {
    0.0
  }) fails :no_release(problem.State { week: 7, storage: 0 })
}

test "a value that's too large for a float is an error" {
  expect solve_alone(7, wet_or_dry(), [F64.max_value()], _ => F64.max_value()) fails :overflow_in(
    ConditionalState { week: 7, storage: 0, condition: 0 }
  )
}

test "a shortage that has no chance of happening costs nothing, however dear it would be" {
  // Only the column for no inflow is short, and it isn't one of the week's inflows.
  stage = solve_alone(0, wet_or_dry(2, F64.max_value()), [0.0, 1.0], ten_a_unit)
  expect stage.values == [0.25 * 20.0 + 0.75 * 41.0, 0.25 * 30.0 + 0.75 * 41.0]
}

test "a shortage that could happen, and whose cost is too large for a float, is an error" {
  week = wet_or_dry(4, F64.max_value())
  state = ConditionalState { week: 7, storage: 0, condition: 0 }
  expect solve_alone(7, week, [0.0, 1.0], ten_a_unit) fails :overflow_in(state)
}

test "the caller is asked once about each release that there could be water for" {
  var asked = List<(Int, Int)>()
  _ = solve_alone(0, Week { ..wet_or_dry(), max_release: 1 << 56 }, [0.0, 1.0], proposal => {
    asked.push((proposal.storage, proposal.release))
    0.0
  })

  expect asked
    == List.filled_by(6, release => (0, release)) + List.filled_by(7, release => (1, release))
}

test "each storage's later worth is averaged over the conditions that may come next" {
  later: List<List<F64>> = [[0.0, 8.0], [4.0, 0.0], [1e15, 1e15]]
  expect blend([3.0, 1.0, 0.0], 1, later) == [1.0, 6.0]
  expect blend([0.0, each(7.0, 1e-320, F64.max_value()), 0.0], 1, later) == later[1]
}

test "each condition has its own columns, and chooses by its own next weights" {
  // Water is worth 8 a unit if dry comes next, and nothing if wet does.
  later = [List.filled_by(5, storage => 8.0 * F64(storage)), List.filled(5, 0.0)]
  stages = solve(0, spells_dam().weeks[0], 4, later, asked => 5.0 * F64(asked.release))
  expect stages[dry].inflows == [0] and stages[wet].inflows == [0, 4]
  expect stages[dry].entry(3, 0).release == 0 and stages[wet].entry(3, 0).release == 3
  expect stages[dry].values[3] == 18.0 and stages[wet].values[3] == 26.0
}

test "conditions share their questions, which go as far as the wettest could supply" {
  var week = ConditionalWeek { ..spells_dam().weeks[0], max_release: 9 }
  if each(false, true) { week.outlooks.reverse() }

  var asked = List<(Int, Int)>()
  _ = solve(0, week, 1, [[0.0, 0.0], [0.0, 0.0]], proposal => {
    asked.push((proposal.storage, proposal.release))
    0.0
  })

  expect asked
    == List.filled_by(5, release => (0, release)) + List.filled_by(6, release => (1, release))
}
