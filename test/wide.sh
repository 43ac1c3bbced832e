#!/bin/sh
# Checks that loading takes time in proportion to the number of values, however many fields a record
# has. It compares two loads in one run, so the machine's speed doesn't matter.
set -e

package=$PWD
work=$(mktemp -d)
trap 'rm -rf "$work"' EXIT
cd "$work"
mkdir src
head -n 1 "$package/package.stet" >package.stet  # Only the version of Stet.
stet add "$package" health/privacy >/dev/null
echo '  may use Random' >>package.stet

# Declares a record with this name and this many fields.
record() {
  echo "data $1 {"
  seq -f '  question_%03g: Int where 0 <= it <= 9 = 5,' "$2"
  echo '}'
}

cat >src/main.stet <<END
import health/privacy { Dataset, Record }

$(record Narrow 10)

$(record Wide 600)

// Returns the best of several tries, since other work can only slow one down.
fn time_to_load<R: Record>(rows: [R]) -> Duration {
  var best = 1h
  for _ in 0..20 {
    start = Clock.monotonic()
    var survey = Dataset<R>.new(rows, 1)
    best = min(best, Clock.monotonic() - start)
    _ = survey.sum("question_001", 1)
  }

  best
}

// Each load has 300,000 values. Searching the names for each of them is about 50 times as slow.
fn main() -> u8 {
  narrow = time_to_load(List.filled(30_000, Narrow {}))
  wide = time_to_load(List.filled(500, Wide {}))
  Console.print("10 fields took {narrow}, and 600 took {wide}")
  if wide < narrow * 12 { 0 } else { 1 }
}
END

stet build src/main.stet -o wide >/dev/null
./wide
