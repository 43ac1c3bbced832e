// Says, for each type that a field can have, whether it's numeric or a choice, and what its
// bounds or cases are.

import type_parts { Optional, Rule }
import ./bounds { Bounds }
import ./ranges { End, Problem, Range, decimal_bounds, exact_bounds, float_bounds, read_f32 }

// A Bool, or a variant whose cases hold nothing. The cases are in declared order.
pub data Choice { type_name: Text, cases: List<Text> }

// What a grouping needs to know about a type, apart from its bounds.
pub data Form { choice: Choice? = none, is_optional: Bool = false, is_f32: Bool = false }

pub trait Value reads {
  // Lists the conditions on the type and on each type that it wraps, outermost first. If this
  // weren't internal, a program whose choice has its own function named `rules` would be refused.
  internal rules() -> List<Rule> { [] }

  // Returns the bounds that these ranges give it, or none if the type isn't numeric.
  bounds(ranges: [Range]) -> Bounds? fails Problem

  form() -> Form { Form {} }

  // Returns none if there's no number, as for a text or a question that wasn't answered. A choice's
  // number is the position of its case.
  number(self) -> F64?
}

// Only a numeric type has bounds, or a problem with them.
pub fn is_numeric<T: Value>() -> Bool {
  (T.bounds([]) is not none) catch _ { true }
}

trait Integer { to_float(self) -> F64 }

Int is Integer {
  fn to_float(self) -> F64 { F64(self) }
}

i8 is Integer {
  fn to_float(self) -> F64 { F64(self) }
}

i16 is Integer {
  fn to_float(self) -> F64 { F64(self) }
}

i32 is Integer {
  fn to_float(self) -> F64 { F64(self) }
}

i128 is Integer {
  fn to_float(self) -> F64 { F64(self) }
}

u8 is Integer {
  fn to_float(self) -> F64 { F64(self) }
}

u16 is Integer {
  fn to_float(self) -> F64 { F64(self) }
}

u32 is Integer {
  fn to_float(self) -> F64 { F64(self) }
}

u64 is Integer {
  fn to_float(self) -> F64 { F64(self) }
}

// Its own `where` only says what an F64 can hold, so it needs bounds as an Int does.
SafeInt is Integer {
  fn to_float(self) -> F64 { F64(self) }
}

every Integer is Value {
  fn bounds(ranges: [Range]) -> Bounds? fails Problem { exact_bounds(ranges, 0, Str.to_int) }
  fn number(self) -> F64? { Integer.to_float(self) }
}

// A count is never negative. But its limit of 2^56 isn't the analyst's bound, and would drown every
// answer in noise.
Size is Value {
  fn bounds(ranges: [Range]) -> Bounds? fails Problem {
    zero = End { words: "0", whole: 0, is_open: false }
    exact_bounds(ranges + [Range { low: zero, high: none }], 0, Str.to_int)
  }

  fn number(self) -> F64? { F64(self) }
}

every Decimal is Value {
  fn bounds(ranges: [Range]) -> Bounds? fails Problem { decimal_bounds<Self>(ranges) }
  fn number(self) -> F64? { F64(self) }
}

F64 is Value {
  fn bounds(ranges: [Range]) -> Bounds? fails Problem {
    float_bounds(ranges, words => words.to_float())
  }

  fn number(self) -> F64? { self }
}

F32 is Value {
  fn bounds(ranges: [Range]) -> Bounds? fails Problem { float_bounds(ranges, read_f32) }

  fn form() -> Form { Form { is_f32: true } }
  fn number(self) -> F64? { F64(self) }
}

Bool is Value {
  fn bounds(_ranges: [Range]) -> Bounds? fails Problem { none }

  fn form() -> Form {
    Form { choice: Choice { type_name: "Bool", cases: ["false", "true"] } }
  }

  fn number(self) -> F64? {
    if self { 1.0 } else { 0.0 }
  }
}

Optional<T: Value> is Value {
  fn rules() -> List<Rule> { T.rules() }
  fn bounds(ranges: [Range]) -> Bounds? fails Problem { T.bounds(ranges) }
  fn form() -> Form { Form { ..T.form(), is_optional: true } }
  fn number(self) -> F64? { (try self).number() }
}

// A refined or distinct type adds its own conditions. A wrapper has exactly one part.
every wrapper of Value is Value {
  fn rules() -> List<Rule> {
    for _<Inner> in Self { return Self.facts.rules + Inner.rules() }
    []
  }

  fn bounds(ranges: [Range]) -> Bounds? fails Problem {
    for _<Inner> in Self { return Inner.bounds(ranges) }
    none
  }

  // A `where` only limits a choice, but any other wrapper makes another type of it.
  fn form() -> Form {
    var inner = Form {}
    for _<Inner> in Self { inner = Inner.form() }
    if Self.facts.rules.is_empty() and edit inner.choice is some(choice) {
      choice.type_name = Self.facts.full_name
    }

    inner
  }

  fn number(self) -> F64? {
    for part in Self { return self[part].number() }
    none
  }
}

// What a case holds is never read, and may be of a type that the caller can't name.
every variant of Any is Value {
  fn bounds(_ranges: [Range]) -> Bounds? fails Problem { none }

  fn form() -> Form {
    var cases = List<Text>()
    for case in Self {
      if case.size > 0 { return Form {} }
      cases.push(case.name)
    }

    Form { choice: Choice { type_name: Self.facts.full_name, cases } }
  }

  fn number(self) -> F64? {
    match self {
      for case(_) => F64(case.index)
    }
  }
}

every other type is Value {
  fn bounds(_ranges: [Range]) -> Bounds? fails Problem { none }
  fn number(self) -> F64? { none }
}
