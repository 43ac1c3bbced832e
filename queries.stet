// Answers a plain count, sum or mean, and charges it to the budget.

part of privacy

pub table Statistic | least_cost: Epsilon {
  sum               | Method.sum.least_cost
  mean              | Method.mean.least_cost
}

table Statistic.method(self) -> Method {
  :sum  => :sum
  :mean => :mean
}

// A plain sum or mean. All of it is safe to publish.
pub data Release {
  statistic: Statistic,
  field: Text,
  value: F64,
  cost: Epsilon,
  // What the value was worked out from. Only a mean has a count.
  sum: Measurement,
  count: Measurement?,
}

Release is Shown {
  fn text(self) -> Text { "{@statistic} of {@field}: {@value} (cost {@cost})" }
}

// None of these depends on the records, so a refusal says nothing about them.
pub type QueryError =
  | cost_too_small(least: Epsilon)
  | over_budget(cost: Epsilon, remaining: Epsilon)
  | unknown_field(Text)

QueryError is Shown {
  fn text(self) -> Text {
    match self {
      :cost_too_small(least) => "the query has to cost at least {least}"
      :over_budget(cost, remaining) => "the query costs {cost}, but only {remaining} remains"
      :unknown_field(name) => "there's no numeric field named {name}"
    }
  }
}

// Releases the field's sum, with noise whose scale is its sensitivity divided by the cost.
pub fn Dataset.sum(edit self, field: Str, cost: Epsilon) -> Release fails QueryError uses Random {
  claim if succeeds { @spent() == old @spent() + cost } else { identical(self, old self) }
  claim succeeds == (old self).can_answer(:sum, field, cost)
  claim if succeeds {
    result.answers(:sum, field, cost) and identical(@ledger, old @ledger + [Entry.release(result)])
  }

  @release(:sum, field, cost)
}

// Releases a noisy sum divided by a noisy count, which get half of the cost each.
pub fn Dataset.mean(edit self, field: Str, cost: Epsilon) -> Release fails QueryError uses Random {
  claim if succeeds { @spent() == old @spent() + cost } else { identical(self, old self) }
  claim succeeds == (old self).can_answer(:mean, field, cost)
  claim if succeeds {
    result.answers(:mean, field, cost) and identical(@ledger, old @ledger + [Entry.release(result)])
  }

  @release(:mean, field, cost)
}

// Does the work of `sum` and `mean`, for a caller that chooses between them at run time.
pub fn Dataset.release(edit self, statistic: Statistic, field: Str, cost: Epsilon) -> Release
    fails QueryError uses Random {
  claim succeeds == (old self).can_answer(statistic, field, cost)
  claim if fails { identical(self, old self) and noise.laplace never called }
  claim if succeeds {
    result.answers(statistic, field, cost) and @spent() == old @spent() + cost
  }

  claim if succeeds { identical(@ledger, old @ledger + [Entry.release(result)]) }

  // A refusal repeats only the query and the budget.
  claim if cost < statistic.least_cost {
    fails :cost_too_small(least) and least == statistic.least_cost
  } else if cost > (old self).remaining() {
    fails :over_budget(asked, left) and asked == cost and left == (old self).remaining()
  } else if not (old @tallies).has(field) {
    fails :unknown_field(name) and name == field
  }

  // The figures come from the field that was asked for.
  claim before Tally.noisy_sum(tally, _) { identical((old @tallies).get(field), some(tally)) }
  claim before Tally.noisy_count(tally, _) { identical((old @tallies).get(field), some(tally)) }

  // The figures together use exactly the budget that's charged.
  claim if succeeds {
    Tally.noisy_sum.calls.size == 1
      and Tally.noisy_count.calls.size == if statistic is :mean { 1 } else { 0 }
  }

  claim every Tally.noisy_sum(_, sum_cost) returned _ {
    match statistic {
      :sum => sum_cost == cost
      :mean => every Tally.noisy_count(_, count_cost) returned _ { sum_cost + count_cost == cost }
    }
  }

  // A release shows the figures that were drawn, and its value is worked out from those alone.
  claim if succeeds {
    every Tally.noisy_sum(tally, paid) returned steps {
      result.sum.shows_sum(steps, tally.bounds, paid)
        and result.has_right_value(steps, tally.bounds)
    }
  }

  claim if succeeds {
    every Tally.noisy_count(_, paid) returned people {
      result.count is some(count) and count.shows_count(people, paid)
    }
  }

  reservation = reserve(edit @budget, cost, statistic.least_cost)
  release = answer(@tallies, statistic, field, reservation) catch error {
    @budget.cancel(take reservation)
    fail error
  }

  @budget.commit(take reservation)
  @ledger.push(:release(release))
  release
}

// Releases the number of records, with noise whose scale is 1 divided by the cost.
pub fn Dataset.count(edit self, cost: Epsilon) -> Measurement fails QueryError uses Random {
  claim if cost.units < 1 {
    fails :cost_too_small(least) and least.units == 1
  } else if cost > (old self).remaining() {
    fails :over_budget(asked, left) and asked == cost and left == (old self).remaining()
  } else {
    succeeds
  }

  claim if fails { identical(self, old self) and noise.laplace never called }
  claim if succeeds {
    @spent() == old @spent() + cost and identical(@ledger, old @ledger + [Entry.count(result)])
  }

  // It shows the one figure that was drawn, which counts everyone and uses the whole cost.
  claim before Tally.noisy_count(tally, paid) { identical(tally, old @everyone) and paid == cost }
  claim if succeeds {
    Tally.noisy_count.calls.size == 1
      and every Tally.noisy_count(_, _) returned people { result.shows_count(people, cost) }
  }

  reservation = reserve(edit @budget, cost, Method.count.least_cost)
  count = measure_count(@everyone, reservation.cost)
  @budget.commit(take reservation)
  @ledger.push(:count(count))
  count
}

// Sets a query's cost aside, or makes one of the two refusals that come before any other.
fn reserve(edit funds: Budget, cost: Epsilon, least: Cost) -> Reservation fails QueryError {
  if cost < least { fail :cost_too_small(least) }
  funds.reserve(cost) else fail :over_budget(cost, funds.remaining())
}

// This takes a reservation, so that it can't run until its cost has been set aside.
fn answer(
  tallies: Map<Text, Tally>,
  statistic: Statistic,
  field: Str,
  reservation: Reservation,
) -> Release fails QueryError {
  proved require reservation.cost >= statistic.least_cost

  tally = tallies.get(field) else fail :unknown_field(field)
  Figures { value, sum, count } = measure(tally, statistic.method(), reservation.cost)
  drawn = sum else panic("a sum or a mean draws a sum")
  Release { statistic, field, value, cost: reservation.cost, sum: drawn, count }
}

// The rest of this file is only for claims.

spec fn Dataset.can_answer(self, statistic: Statistic, field: Str, cost: Epsilon) -> Bool {
  figures = if statistic is :mean { 2 } else { 1 }
  @tallies.has(field) and figures <= cost.units <= @total().units - @spent().units
}

// Returns true if the release names this query, and divides its cost as it should.
spec fn Release.answers(self, statistic: Statistic, field: Str, cost: Epsilon) -> Bool {
  @statistic == statistic and @field == field and @cost == cost and match statistic {
    :sum => @count is none and @sum.cost == cost
    :mean => share_cost(@sum, @count, cost)
  }
}

spec fn Release.has_right_value(self, steps: i128, bounds: Bounds) -> Bool {
  count = @count else return identical(@value, @sum.value)
  is_mean_of(@value, steps, count.value, bounds)
}
