#!/bin/sh
# Checks that a table of 1,000 cells over a million records takes a second at most, with a minimum or
# without, and that 100 grouping fields load as fast, for each value, as 10 do.
set -e

. test/support/timing.sh

cat >src/main.stet <<END
import health/privacy { Dataset, Grouping, Query, Record }
import random
import ./timing { best_time, time_to_load }

type Answer = yes | no | unsure
type District = $(seq -f 'district_%g' -s ' | ' 100)

data Person {
  district: District,
  age: Int where 0 <= it <= 120,
  hours: F64 where 0 <= it <= 80,
}

$(record Narrow 10 'Answer? = :yes')

$(record Wide 100 'Answer? = :yes')

fn group_by_a_field<R: Record>(edit survey: Dataset<R>) {
  _ = survey.tabulate(:count, [Grouping { field: "question_010" }], 1)
}

fn time_to_tabulate(edit survey: Dataset<Person>, query: Query, by: [Grouping]) -> Duration {
  best_time(3, () => survey.tabulate(query, by, 1_000_000).cells, cells => {
    if cells.size != 1000 or cells.filter_map(cell => cell.count?.value).sum() != 1e6 {
      panic("the table should have 1,000 cells, with everyone in one of them")
    }
  })
}

// Nobody is 100 or over, so those cells are empty.
fn time_to_withhold(edit survey: Dataset<Person>) -> Duration {
  cuts = List.filled_by(9, at => 60.0 + F64(at) * 10.0)
  by = [Grouping { field: "district" }, Grouping { field: "age", cuts }]
  hours = Query.sum("hours")
  best_time(3, () => survey.tabulate_with_minimum(hours, by, 1_000_000, 10).cells, cells => {
    if cells.size != 1000 or cells.count(cell => cell.value is none) != 500 {
      panic("the table should have 1,000 cells, with half of them withheld")
    }
  })
}

fn bands(field: Str, count: Int) -> Grouping {
  Grouping { field, cuts: List.filled_by(count - 1, at => F64(at + 1) * 80.0 / F64(count)) }
}

fn main() -> u8 {
  var rng = random.new(1)
  people = List.filled_by(1_000_000, _ => Person {
    district: District.all[rng.below(100)],
    age: rng.below(100),
    hours: rng.float() * 80.0,
  })

  var survey = Dataset<Person>.new(people, 100_000_000)
  times = [
    time_to_tabulate(edit survey, :count, [Grouping { field: "district" }, bands("age", 10)]),
    time_to_tabulate(edit survey, :mean("age"), [bands("hours", 1000)]),
    time_to_tabulate(edit survey, :mean("hours"), [bands("age", 25), bands("hours", 40)]),
    time_to_withhold(edit survey),
  ]

  narrow = time_to_load(List.filled(100_000, Narrow {}), group_by_a_field<Narrow>)
  wide = time_to_load(List.filled(10_000, Wide {}), group_by_a_field<Wide>)
  Console.print("The tables took {times.list()}. Loading took {narrow} for 10 fields, {wide} for 100")
  if times.all(time => time <= 1s) and wide < narrow * 5 { 0 } else { 1 }
}
END

stet build src/main.stet -o tables >/dev/null
./tables
