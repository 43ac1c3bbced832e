#!/bin/sh
# Adds the package to a fresh program, and checks what that program can and can't build.
set -e

. test/support/program.sh
grant_random

# Writes a program with these declarations, and with this body for its main.
write_program() {
  printf 'import health/privacy { Dataset }\n\n%s\n\nfn main() {\n%s\n}\n' "$1" "$2" >src/main.stet
}

# Expects such a program not to build, and the error to contain the first argument.
expect_refusal() {
  write_program "$2" "$3"
  if stet build src/main.stet --dev -o refused >errors 2>&1 || ! grep -qF "$1" errors; then
    echo "expected the build to stop with: $1"
    cat errors
    exit 1
  fi
}

person='data Person { age: Int where 0 <= it <= 120 }'
load='  var survey = Dataset<Person>.new([Person { age: 30 }], 1)'
query='  _ = survey.sum("age", 1)'

expect_refusal 'Person.age has no upper bound' 'data Person { age: Int where it >= 0 }' "$load
$query"

expect_refusal 'Person.age may be limited by `it.age <= 17`' "$person
type Child = Person where it.age <= 17" "  var survey = Dataset<Child>.from_raw([Person { age: 30 }], 1)
$query"

expect_refusal 'Form has no numeric field named age' "$person
data Form { years: Int }" "  var survey = Dataset<Person>.from_raw([Form { years: 30 }], 1)
$query"

expect_refusal "can't be copied" "$person" "$load
  var second = copy survey
  _ = second.sum(\"age\", 1)
$query"

expect_refusal 'can change this field' "$person" "$load
  survey.ledger.clear()"

expect_refusal 'holds a sealed value' "$person" "$load
  Console.print(\"{survey}\")"

expect_refusal "uses a field that isn't" "$person" "$load
  Console.print(\"{survey.tallies.size}\")"

expect_refusal "uses a field that isn't" "$person" "$load
  _ = survey.columns"

expect_refusal "so it isn't public" "import health/privacy/core/tally { Tally }
$person" "$load"

# A record from another module may use that module's private variant. Inside another variant, that
# needs nothing. As a field's own type it's a choice, whose cases the record has to lend.
cat >src/forms.stet <<'END'
import health/privacy

type Shift = day | night
pub type Job = unemployed | employed(Shift)
pub data Adult { job: Job = :unemployed }
pub data Worker { shift: Shift = :night }
pub Worker is privacy.Record { may read }
END

write_program 'import ./forms { Adult, Worker }' \
  '  var adults = Dataset<Adult>.new([Adult {}], 1000)
  var workers = Dataset<Worker>.new([Worker {}], 1000)
  shifts = workers.tabulate(:count, [privacy.Grouping { field: "shift" }], 1000)
  Console.print("{adults.count(1000).value} {shifts.cells.filter_map(cell => cell.value)}")'
stet build src/main.stet --dev -o shifts
test "$(./shifts)" = '1 [0, 1]'
rm src/forms.stet

# A choice's own functions aren't taken for those by which the package reads a type.
write_program 'type Game = chess | go
fn Game.rules() -> Int { 1 }
data Player { game: Game }' '  _ = Dataset<Player>.new([Player { game: :go }], 1)
  _ = Game.rules()'
stet check >/dev/null

# A table with no minimum has just two types of refusal, which a caller may list.
write_program "$person
fn by_age(edit survey: Dataset<Person>) -> privacy.Table
    fails privacy.QueryError | privacy.GroupingError {
  survey.tabulate(:count, [privacy.Grouping { field: \"age\", cuts: [18.0] }], 1)
}" "$load
  _ = by_age(edit survey)"
stet build src/main.stet --dev -o ages
./ages

# A census of ten million people, in a record with private fields. The noise in the mean has a
# scale of 0.00003, so it can't reach the first decimal place.
write_program 'type Person { id: Int, age: Int where 0 <= it <= 120 }
Person is privacy.Record { may read; skip id }' \
  '  people = List.filled_by(10_000_000, id => Person { id, age: id % 100 })
  var survey = Dataset<Person>.new(people, 1)
  Console.print(survey.mean("age", 1).value.to_fixed(1))'
stet build src/main.stet -o census
test "$(./census)" = 49.5
