// test/limits.sh tries real types. These are the finer points, on a condition's text alone.

const survey = Set.of(["age", "hours", "name", "else"].map(name => Text(name)))

fn limited_by(source: Str, scope: Scope = :record(survey)) -> Text {
  rule = Rule { message: none, source, range: none }
  limits_in([rule], scope).map(limit => limit.field).join(" ")
}

test "a condition that can't be read may limit each field that it names" {
  expect limited_by("is_child(age)") == "age"
  expect limited_by("fits(age, hours)") == "age hours"
  expect limited_by("(age <= 17) & (hours <= 20)") == "age hours"
  expect limited_by("\{ age <= 17 and hours <= 20 }") == "age hours"
  expect limited_by("hours is some(given) and given <= 20") == "hours"
  expect limited_by(each("age is 0..=17", "age is not 18..=120", "age == cap")) == "age"
  expect limited_by("(0..age).size <= 17") == "age"
}

test "a condition that's given the whole record may limit any field" {
  narrowed = each("is_child(it)", "it.is_child()", "score(it) <= 17")
  expect limited_by(narrowed, :narrowed(survey)) == "age hours name else"
  expect limited_by(each("@is_child()", "is_child(self)")) == "age hours name else"
}

test "an `or` only limits a field if each of its parts does" {
  expect limited_by("age <= 17 or age == 99") == "age"
  expect limited_by("age <= 17 and hours <= 20 or age <= 9") == "age"
  expect limited_by("age <= 17 or hours <= 20") == ""
}

test "a `not` turns a condition around" {
  expect limited_by("not (age > 17 or hours > 20)") == "age hours"
  expect limited_by("not age != 17") == "age"
  expect limited_by(each("not (age > 17 and hours > 20)", "not (hours > age)")) == ""
}

test "a comparison that names two fields isn't a limit" {
  expect limited_by(each("age + hours <= 100", "hours <= 2 * age", "age <= name.size")) == ""
}

test "ruling out one value isn't a limit" {
  (rules_out, keeps) = each(
    ("hours is not none", "hours is none"),
    ("hours is some(_)", "hours is some(0..=20)"),
    ("not hours is -1", "hours is -1"),
    ("not hours.is_nan()", "hours.is_nan()"),
    ("hours.is_finite()", "not hours.is_finite()"),
  )

  expect limited_by(rules_out) == "" and limited_by(keeps) == "hours"
}

test "a word that only looks like a second field doesn't hide a limit" {
  cap = each("caps.hours", "cap(hours: 3)", "cap(hours:3)", "cap(:hours)", "(cap else 17)")
  expect limited_by("age <= {cap}") == "age"
  expect limited_by("it.age <= hours", :narrowed(survey)) == "age"
  expect limited_by("it <= hours", :value("age")) == "age"
}

test "what's in a literal is never taken for the condition" {
  literal = each(
    `"( or hours"`,
    `"\"("`,
    `"{f("(", Cap { hours: "}" })}"`,
    `'\''`,
    `'{'`,
    `""`,
    "``a`(``",
    "\"\"\"\n  a \"(\" b\n  \"\"\"",
    "`\n  a `(` b\n  `",
  )

  expect limited_by("name != {literal} and age <= cap and name != {literal}") == "age"
}

test "text that the compiler would reject doesn't hide a limit" {
  odd = each(`"2`, `"(`, `"\`, `"{"`, "😀", "€")
  expect limited_by(odd) == "" and limited_by("{odd} age") == "age"
}

// Reads a condition that type_parts gives as a range with an upper end.
fn ranges_from(source: Str, part: Str, unit: type_parts.Unit, scope: Scope) -> Int {
  high = type_parts.End { words: "17", whole: 17, is_open: false }
  rule = Rule { message: none, source, range: type_parts.Range { part, unit, low: none, high } }
  ranges_of(limits_in([rule], scope)).size
}

test "a range is obeyed on a value or a record, and any other is refused" {
  expect ranges_from("it <= 17", "", :number, :value("age")) == 1
  expect ranges_from("age <= 17", "age", :number, :record(survey)) == 1
  expect ranges_from("it.age <= 17", "age", :number, :narrowed(survey)) fails UnreadLimit { .. }
  expect ranges_from("name.size <= 17", "name", :bytes, :record(survey)) fails UnreadLimit { .. }
}
