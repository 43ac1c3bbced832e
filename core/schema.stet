// Reads a record type's numeric fields and their declared bounds, and the fields that can group.

part every_kind

import type_parts { Refused, Rule }
import ./bands { Scale, Top, top_of }
import ./bounds { Bounds }
import ./limits { Limit, UnreadLimit, limits_in, ranges_of }
import ./ranges { Problem }
import ./value { Form, Value, is_numeric }

pub data Field { name: Text, bounds: Bounds, top: Top? }

// A field that records may be grouped by.
pub data Key { kind: Kind, has_blanks: Bool }

pub type Kind =
  | number(Scale)
  | choice(cases: List<Text>)
  | not_in_rows  // A choice that the raw rows lack, or hold as another type.

pub trait Record reads {
  // Lists the numeric fields, and refuses the type if one of them isn't bounded, or may have a
  // limit that can't be read. `narrowing` has the conditions of the types that narrow this one.
  fields_under(narrowing: [Rule]) -> List<Field> fails Refused

  // Describes every field that isn't skipped, by its name.
  forms() -> Map<Text, Form>

  // Refuses the type unless it has a numeric field with this name. That needn't be bounded.
  check_has_number(name: Str) fails Refused

  // Returns where the field with this name is among the parts, if there is one.
  position_of(name: Str) -> Int?

  // Returns the number in the field at this position, if it has one.
  number_at(self, position: Int) -> F64?
}

pub fn Record.fields() -> List<Field> fails Refused { Self.fields_under([]) }

// Returns the number in the field with this name, if it has one. Code looks the name up just once.
pub spec fn Record.number(self, name: Str) -> F64? { @number_at(try Self.position_of(name)) }

every record of Value is Record {
  fn fields_under(narrowing: [Rule]) -> List<Field> fails Refused {
    if Self.facts.is_tuple {
      fail Refused { message: "A tuple has no field names to query by." }
    }

    names = field_names()
    on_record = limits_in(Self.facts.rules, :record(names)) + limits_in(narrowing, :narrowed(names))

    var found = List<Field>()
    for part<F> in Self {
      numeric = numeric_field<F>(part.name, on_record) catch problem {
        fail Refused { message: "{Self.facts.name}.{part.name} {problem}", at: part.place }
      }

      if numeric is some(field) { found.push(field) }
    }

    found
  }

  // A condition can name a field that's skipped too.
  fn field_names() -> Set<Text> {
    var names = Set<Text>()
    for part in Self { names.add(part.name) }
    for name in Self.facts.skipped { names.add(name) }
    names
  }

  fn forms() -> Map<Text, Form> {
    var found = Map<Text, Form>()
    for part<F> in Self { found[part.name] = F.form() }
    found
  }

  fn check_has_number(name: Str) fails Refused {
    for part<F> in Self {
      if part.name == name and is_numeric<F>() { return }
    }

    fail Refused { message: "{Self.facts.name} has no numeric field named {name}." }
  }

  fn position_of(name: Str) -> Int? {
    for part in Self {
      if part.name == name { return part.index }
    }

    none
  }

  fn number_at(self, position: Int) -> F64? {
    match position {
      for part in Self => self[part].number()
      else => none
    }
  }
}

// Without this, a type that narrows a record would pass for that record, with its `where` unseen.
every wrapper of Record is Record {
  fn fields_under(narrowing: [Rule]) -> List<Field> fails Refused {
    for _<Inner> in Self {
      if not Self.facts.rules.is_empty() { return Inner.fields_under(narrowing + Self.facts.rules) }
    }

    fail Refused { message: "{Self.facts.name} only holds a record. Use that record's own type." }
  }

  fn forms() -> Map<Text, Form> {
    for _<Inner> in Self { return Inner.forms() }
    Map()
  }

  fn check_has_number(name: Str) fails Refused {
    for _<Inner> in Self { Inner.check_has_number(name) }
  }

  fn position_of(name: Str) -> Int? {
    for _<Inner> in Self { return Inner.position_of(name) }
    none
  }

  fn number_at(self, position: Int) -> F64? {
    for part in Self { return self[part].number_at(position) }
    none
  }
}

// Bounds a field by its type's limits and its record's. Returns none if it isn't numeric.
fn numeric_field<F: Value>(name: Str, on_record: [Limit]) -> Field? fails UnreadLimit | Problem {
  if not is_numeric<F>() { return none }

  on_field = limits_in(F.rules(), :value(name)) + on_record.filter(limit => limit.field == name)
  ranges = ranges_of(on_field)
  bounds = try F.bounds(ranges)
  Field { name, bounds, top: top_of(bounds, ranges, F.form()) }
}

// R's numeric fields, each of which can be read from a Row. A constant is worked out when the
// program is built, so a refusal stops the build.
pub const fields_of<R: Record, Row: Record>: List<Field> = shared_fields<R, Row>()

fn shared_fields<R: Record, Row: Record>() -> List<Field> fails Refused {
  fields = R.fields()
  for field in fields { Row.check_has_number(field.name) }
  fields
}

// R's numeric fields and choices, by name, as they're read from a Row.
pub const keys_of<R: Record, Row: Record>: Map<Text, Key> =
  shared_keys(fields_of<R, Row>, R.forms(), Row.forms())

fn shared_keys(fields: [Field], declared: Map<Text, Form>, raw: Map<Text, Form>) -> Map<Text, Key> {
  claim every name, key in result {
    if key.kind is :number(scale) {
      any field in fields { field.name == name and field.bounds == scale.bounds }
    }
  }

  var keys = Map<Text, Key>()
  for name, form in declared {
    raw_form = raw.get(name) else Form {}
    kind: Kind = if fields.first_where(field => field.name == name) is some(field) {
      :number(Scale {
        bounds: field.bounds,
        top: field.top,
        is_f32: form.is_f32 or raw_form.is_f32,
      })
    } else if form.choice is some(choice) {
      if raw_form.choice == choice { :choice(choice.cases) } else { :not_in_rows }
    } else {
      continue
    }

    keys[name] = Key { kind, has_blanks: raw_form.is_optional }
  }

  keys
}
