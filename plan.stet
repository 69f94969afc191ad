// The release table for a whole year, and what stored water is worth under it.

import ./dam { Dam }
import ./offers { Proposal }
import ./optimal
import ./problem { Problem }
import ./stage { Stage }
import ./water { Units }

// A solved year. It keeps nothing of the caller's, and never changes.
pub type Plan { pub readonly capacity: Units, pub readonly stages: List<Stage> }
  claim every week in @stages { week.rows.size == @capacity + 1 }

// Whether each week is solved by what water is worth in the next, or else at the end of the year.
pub spec fn Plan.solves(self, dam: Dam) -> Bool {
  @stages.size == dam.weeks.size and every number, solved in @stages {
    solved.is_best(dam.weeks[number], values_at(@stages, number + 1, dam))
  }
}

pub spec fn values_at(stages: [Stage], at: Int, dam: Dam) -> [F64] {
  if 0 <= at < stages.size { stages[at].values } else { dam.ending_values }
}

// Works backward from the last week, and chooses the releases with the highest expected value.
//
// `earn` returns what a release earns, or none to reject it. It's asked about each proposal at most
// once. At each storage it has to accept a release that needs no inflow, which is usually 0.
export fn Plan.new(dam: Dam, earn: fn(Proposal) -> F64?) -> Plan fails Problem {
  // A release that the caller rejects never enters the table.
  claim if succeeds {
    result.stages.size == dam.weeks.size and every number, solved in result.stages {
      solved.is_approved(number, dam.weeks[number].max_release)
    }
  }

  // Every release that the caller accepts is considered.
  claim if succeeds {
    result.stages.size == dam.weeks.size and every number, solved in result.stages {
      week = dam.weeks[number]
      solved.overlooks_nothing(number, week.max_release, week.with_one_condition().wettest())
    }
  }

  // None of those is worth more than the table's, and each value is what the table is expected to
  // earn from there on.
  claim if succeeds { result.solves(dam) }

  // The plan is for this dam, its river and its inflows.
  claim if succeeds {
    result.capacity == dam.capacity
      and result.stages.size == dam.weeks.size
      and every number, solved in result.stages {
        solved.required_flow == dam.weeks[number].required_flow
          and stage.are_columns_of(solved.inflows, dam.weeks[number])
      }
  }

  // A bad dam is refused, and any reason that's given for a refusal is true.
  // - When a value is too large is only tested.
  claim if succeeds { dam.is_valid() }
  claim if fails fault {
    dam.has(fault)
      or fault is :overflow(_)
      or any number, week in dam.weeks { offers.answers_have(fault, number, week.max_release) }
  }

  // A bad dam is refused before the caller is asked anything.
  claim before offers.ask(_, _, _, _) { dam.is_valid() }

  // No proposal is asked about twice, so none can be both accepted and rejected.
  claim before offers.ask(week, storage, release, _) {
    every offers.ask(past_week, past_storage, past_release, _) returned _ {
      past_week != week or past_storage != storage or past_release != release
    }
  }

  // No proposal is outside the dam's limits, so the caller can index its own tables by one.
  claim before offers.ask(week, storage, release, _) {
    week < dam.weeks.size and storage <= dam.capacity and release <= dam.weeks[week].max_release
  }

  dam.check()
  var stages = List<Stage>()
  for number, week in reverse dam.weeks {
    invariant every offers.ask(asked_week, _, _, _) returned _ { asked_week >= number }
    invariant stages.size == dam.weeks.size - number
    invariant every back, solved in stages {
      solved.is_approved(
        dam.weeks.size - 1 - back,
        dam.weeks[dam.weeks.size - 1 - back].max_release,
      )
    }

    invariant every back, solved in stages {
      solved.overlooks_nothing(
        dam.weeks.size - 1 - back,
        dam.weeks[dam.weeks.size - 1 - back].max_release,
        dam.weeks[dam.weeks.size - 1 - back].with_one_condition().wettest(),
      )
    }

    // The stages are last week first here, so each is solved by the values of the one before it.
    invariant every back, solved in stages {
      solved.is_best(dam.weeks[dam.weeks.size - 1 - back], values_at(stages, back - 1, dam))
    }

    later = if stages.last() is some(next) { next.values[..] } else { dam.ending_values[..] }
    solved = stage.solve(
      number,
      week.with_one_condition(),
      dam.capacity,
      [copy later],
      earn,
    ) catch fault {
      fail fault.without_condition()
    }

    stages.append(solved)
  }

  stages.reverse()
  Plan { capacity: dam.capacity, stages }
}

// Returns what to release in a week that begins with `storage` and brings `inflow`, or none if the
// plan has no such week or storage, or the inflow isn't from 0 to 2^56. An inflow that isn't one of
// the week's gets the release for the next drier one, or for no inflow at all.
export fn Plan.release(self, week: Int, storage: Int, inflow: Int) -> Units? {
  claim (result is not none) == (@has(week, storage) and optimal.is_amount(inflow))
  claim if result is some(release) {
    release <= storage + inflow and any column, offer in @stages[week].rows[storage] {
      stage.is_column_for(@stages[week].inflows, column, inflow) and offer.release == release
    }
  }

  if not @has(week, storage) { return none }
  @stages[week].entry(storage, try Units.of(inflow)).release
}

// Returns what the rest of the year is expected to be worth as a week begins with `storage`, which
// is earnings less the cost of shortages, plus the ending value. It's none if the plan has no such
// week or storage.
export fn Plan.value(self, week: Int, storage: Int) -> F64? {
  claim (result is not none) == @has(week, storage)
  claim if result is some(value) { identical(value, @stages[week].values[storage]) }
  claim if result is some(value) { optimal.is_within_limit(value) }

  if not @has(week, storage) { return none }
  @stages[week].values[storage]
}

// Returns what one more unit in storage would add to `value`, or none if the plan has no such week
// or storage, or the reservoir is already full.
export fn Plan.water_value(self, week: Int, storage: Int) -> F64? {
  claim (result is not none) == (@has(week, storage) and storage < @capacity)
  claim if result is some(extra) {
    identical(extra, @stages[week].values[storage + 1] - @stages[week].values[storage])
  }

  without = try @value(week, storage)
  (try @value(week, storage + 1)) - without
}

fn Plan.has(self, week: Int, storage: Int) -> Bool {
  claim result == (@stages.get(week) is some(solved) and solved.rows.get(storage) is not none)

  0 <= week < @stages.size and 0 <= storage <= @capacity
}
