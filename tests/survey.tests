// The records that the other tests share.

import privacy { Dataset, Epsilon, Release }

pub type Usd = Decimal(2)

pub data Response {
  name: Text = "",
  age: Int where 0 <= it <= 120,
  hours: F64 where 0 <= it <= 80,
  savings: Savings? = none,
}

pub type Savings = Usd where -5000 <= it <= 1000

// At this cost, the noise is too small to see.
pub const lavish: Epsilon = 1_000_000_000

// This cost leaves no noise in a count, and little in a sum.
pub const million: Epsilon = 1_000_000

pub fn three_people(budget: Epsilon) -> Dataset<Response> {
  responses = [
    Response { name: "Ann", age: 30, hours: 37.5, savings: 19.99 },
    Response { name: "Bo", age: 45, hours: 0.25 },
    Response { name: "Cy", age: 120, hours: 80.0, savings: -100.5 },
  ]

  Dataset<Response>.new(responses, budget)
}

// Returns the ledger of a survey that has only released plain sums and means.
pub fn releases(survey: Dataset<Response>) -> List<Release> {
  survey.ledger.map(entry => {
    :release(release) = entry else panic("it's a plain sum or mean")
    release
  })
}

// residents.tests has another type with this name and these cases, for a test that mixes them up.
pub type Region = north | south | east

pub type Hours = Int where 0 <= it <= 80

pub data Person { region: Region, smokes: Bool, age: Int where 0 <= it <= 120, hours: Hours? }

pub const three_smokers = [
  Person { region: :north, smokes: true, age: 20, hours: 10 },
  Person { region: :north, smokes: true, age: 40, hours: 30 },
  Person { region: :south, smokes: true, age: 60, hours: none },
]
