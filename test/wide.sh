#!/bin/sh
# Checks that loading takes time in proportion to the number of values, however many fields a record
# has. It compares two loads in one run, so the machine's speed doesn't matter.
set -e

. test/support/timing.sh

cat >src/main.stet <<END
import health/privacy { Dataset, Record }
import ./timing { time_to_load }

$(record Narrow 10 'Int where 0 <= it <= 9 = 5')

$(record Wide 600 'Int where 0 <= it <= 9 = 5')

fn sum_a_field<R: Record>(edit survey: Dataset<R>) { _ = survey.sum("question_001", 1) }

// Each load has 300,000 values. Searching the names for each of them is about 50 times as slow.
fn main() -> u8 {
  narrow = time_to_load(List.filled(30_000, Narrow {}), sum_a_field<Narrow>)
  wide = time_to_load(List.filled(500, Wide {}), sum_a_field<Wide>)
  Console.print("10 fields took {narrow}, and 600 took {wide}")
  if wide < narrow * 12 { 0 } else { 1 }
}
END

stet build src/main.stet -o wide >/dev/null
./wide
