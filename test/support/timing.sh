# Sets up a program as program.sh does, with a module for timing the package.

. test/support/program.sh
grant_random

# Declares a record with this name, and this many fields with this type and default.
record() {
  echo "data $1 {"
  seq -f "  question_%03g: $3," "$2"
  echo '}'
}

cat >src/timing.stet <<'END'
import health/privacy { Dataset, Record }

// Returns the best of several tries, since other work can only slow one down. Each try's result is
// then checked, which isn't timed.
pub fn best_time<T: Owned, E>(
  tries: Int,
  work: fn() -> T fails E,
  check: fn(edit T) fails E,
) -> Duration {
  var best = 1h
  for _ in 0..tries {
    start = Clock.monotonic()
    var made = work()
    best = min(best, Clock.monotonic() - start)
    check(edit made)
  }

  best
}

pub fn time_to_load<R: Record, E>(rows: [R], query: fn(edit Dataset<R>) fails E) -> Duration {
  best_time(20, () => Dataset<R>.new(rows, 1), query)
}
END
