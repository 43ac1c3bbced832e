// Keeps count of a privacy budget. Costs compose by addition, so they're kept in whole millionths,
// which add up exactly.

// An amount of privacy budget.
pub type Epsilon = Decimal(6)

// What a query costs. A free query would need infinite noise, and a negative one would be a refund.
pub type Cost = Epsilon where it > 0

// It's unique because a copy could be spent a second time.
pub unique type Budget {
  pub readonly total: Epsilon,
  pub readonly spent: Epsilon,
  pub readonly reserved: Epsilon,
}
  claim 0 <= @spent and 0 <= @reserved and @spent + @reserved <= @total

// Budget that's set aside for a query, until it's either committed or canceled.
pub unique type Reservation { pub readonly cost: Cost } must finish

// Returns none if the total is negative.
pub fn Budget.new(total: Epsilon) -> Budget? {
  claim (result is none) == (total < 0)
  claim if result is some(made) {
    made.total == total and made.spent == 0 and made.reserved == 0
  }

  if total < 0 { return none }
  Budget { total, spent: 0, reserved: 0 }
}

pub fn Budget.remaining(self) -> Epsilon { @total - @spent - @reserved }

// Returns none if the cost is more than remains.
pub fn Budget.reserve(edit self, cost: Cost) -> Reservation? {
  claim (result is none) == (old @spent + old @reserved + cost > @total)
  claim @total == old @total and @spent == old @spent
  claim if result is some(reservation) {
    reservation.cost == cost and @reserved == old @reserved + cost
  } else {
    @reserved == old @reserved
  }

  if cost > @remaining() { return none }
  @reserved += cost
  Reservation { cost }
}

pub fn Budget.commit(edit self, take reservation: Reservation) {
  proved require reservation.cost <= @reserved
  claim @total == old @total and @spent == old @spent + old reservation.cost
  claim @reserved == old @reserved - old reservation.cost

  Reservation { cost } = take reservation
  @reserved -= cost
  @spent += cost
}

pub fn Budget.cancel(edit self, take reservation: Reservation) {
  proved require reservation.cost <= @reserved
  claim @total == old @total and @spent == old @spent
  claim @reserved == old @reserved - old reservation.cost

  Reservation { cost } = take reservation
  @reserved -= cost
}
