// Says, for each type that a field can have, whether it's numeric or a choice, and what its
// bounds or cases are.

import type_parts { Optional }
import ./bounds { Bounds }
import ./limits { UnreadLimit }
import ./ranges { End, Problem, Range, decimal_bounds, exact_bounds, float_bounds, ranges_on }

// A Bool, or a variant whose cases hold nothing. The cases are in declared order.
pub data Choice { type_name: Text, cases: List<Text> }

// What a grouping needs to know about a type, apart from its bounds.
pub data Form { choice: Choice? = none, is_optional: Bool = false, is_f32: Bool = false }

pub trait Value reads {
  // Returns none if the type isn't numeric. `outer` has the ranges that were declared around it.
  bounds(outer: [Range]) -> Bounds? fails Problem

  // Lists the conditions on a field of this type that may be limits, but that `bounds` leaves out.
  unread_limits(_field: Str) -> List<UnreadLimit> { [] }

  form() -> Form { Form {} }

  // Returns none if there's no number, as for a text or a question that wasn't answered. A choice's
  // number is the position of its case.
  number(self) -> F64?
}

// Only a numeric type has bounds, or a problem with them.
pub fn is_numeric<T: Value>() -> Bool {
  (T.bounds([]) is not none) catch _ { true }
}

trait Integer { to_float(self) -> F64 }

Int is Integer {
  fn to_float(self) -> F64 { F64(self) }
}

i8 is Integer {
  fn to_float(self) -> F64 { F64(self) }
}

i16 is Integer {
  fn to_float(self) -> F64 { F64(self) }
}

i32 is Integer {
  fn to_float(self) -> F64 { F64(self) }
}

i128 is Integer {
  fn to_float(self) -> F64 { F64(self) }
}

u8 is Integer {
  fn to_float(self) -> F64 { F64(self) }
}

u16 is Integer {
  fn to_float(self) -> F64 { F64(self) }
}

u32 is Integer {
  fn to_float(self) -> F64 { F64(self) }
}

u64 is Integer {
  fn to_float(self) -> F64 { F64(self) }
}

// Its own `where` only says what an F64 can hold, so it needs bounds as an Int does.
SafeInt is Integer {
  fn to_float(self) -> F64 { F64(self) }
}

every Integer is Value {
  fn bounds(outer: [Range]) -> Bounds? fails Problem { exact_bounds(outer, 0, Str.to_int) }
  fn number(self) -> F64? { Integer.to_float(self) }
}

// A count is never negative. But its limit of 2^56 isn't the analyst's bound, and would drown every
// answer in noise.
Size is Value {
  fn bounds(outer: [Range]) -> Bounds? fails Problem {
    zero = End { words: "0", whole: 0, is_open: false }
    exact_bounds(outer + [Range { low: zero, high: none }], 0, Str.to_int)
  }

  fn number(self) -> F64? { F64(self) }
}

every Decimal is Value {
  fn bounds(outer: [Range]) -> Bounds? fails Problem { decimal_bounds<Self>(outer) }
  fn number(self) -> F64? { F64(self) }
}

F64 is Value {
  fn bounds(outer: [Range]) -> Bounds? fails Problem {
    float_bounds(outer, words => words.to_float())
  }

  fn number(self) -> F64? { self }
}

F32 is Value {
  fn bounds(outer: [Range]) -> Bounds? fails Problem {
    float_bounds(outer, words => F64(try words.to_f32()))
  }

  fn form() -> Form { Form { is_f32: true } }
  fn number(self) -> F64? { F64(self) }
}

Bool is Value {
  fn bounds(_outer: [Range]) -> Bounds? fails Problem { none }

  fn form() -> Form {
    Form { choice: Choice { type_name: "Bool", cases: ["false", "true"] } }
  }

  fn number(self) -> F64? {
    if self { 1.0 } else { 0.0 }
  }
}

Optional<T: Value> is Value {
  fn bounds(outer: [Range]) -> Bounds? fails Problem { T.bounds(outer) }
  fn unread_limits(field: Str) -> List<UnreadLimit> { T.unread_limits(field) }
  fn form() -> Form { Form { ..T.form(), is_optional: true } }
  fn number(self) -> F64? { (try self).number() }
}

// A refined or distinct type adds its own ranges. A wrapper has exactly one part.
every wrapper of Value is Value {
  fn bounds(outer: [Range]) -> Bounds? fails Problem {
    for _<Inner> in Self { return Inner.bounds(outer + ranges_on("", Self.facts.rules)) }
    none
  }

  fn unread_limits(field: Str) -> List<UnreadLimit> {
    var found = limits.unread_limits(Self.facts.rules, :value(field))
    for _<Inner> in Self { found += Inner.unread_limits(field) }
    found
  }

  // A `where` only limits a choice, but any other wrapper makes another type of it.
  fn form() -> Form {
    var inner = Form {}
    for _<Inner> in Self { inner = Inner.form() }
    if Self.facts.rules.is_empty() and edit inner.choice is some(choice) {
      choice.type_name = Self.facts.full_name
    }

    inner
  }

  fn number(self) -> F64? {
    for part in Self { return self[part].number() }
    none
  }
}

// What a case holds is never read, and may be of a type that the caller can't name.
every variant of Any is Value {
  fn bounds(_outer: [Range]) -> Bounds? fails Problem { none }

  fn form() -> Form {
    var cases = List<Text>()
    for case in Self {
      if case.size > 0 { return Form {} }
      cases.push(case.name)
    }

    Form { choice: Choice { type_name: Self.facts.full_name, cases } }
  }

  fn number(self) -> F64? {
    match self {
      for case(_) => F64(case.index)
    }
  }
}

every other type is Value {
  fn bounds(_outer: [Range]) -> Bounds? fails Problem { none }
  fn number(self) -> F64? { none }
}
