// Reads a record type's numeric fields and their declared bounds.

import type_parts { Refused }
import ./bounds { Bounds }
import ./value { Value, ranges_on }

pub data Field { name: Text, bounds: Bounds }

pub trait Record reads {
  // Lists the numeric fields, and refuses the type if one of them isn't bounded.
  fields() -> List<Field> fails Refused

  // Returns the number in the field with this name, if it has one.
  number(self, name: Str) -> F64?
}

every record of Value is Record {
  fn fields() -> List<Field> fails Refused {
    var found = List<Field>()
    for part<F> in Self {
      declared = F.bounds(ranges_on(part.name, Self.facts.rules)) catch problem {
        message = "{Self.facts.name}.{part.name} {problem.explanation}. {advice}"
        fail Refused { message, at: part.place }
      }

      if declared is some(bounds) { found.push(Field { name: part.name, bounds }) }
    }

    found
  }

  fn number(self, name: Str) -> F64? {
    for part in Self {
      if part.name == name { return self[part].number() }
    }

    none
  }
}

const advice = "Each numeric field needs both bounds, written as in `where 0 <= it <= 120`."

// This is worked out when the program is built, so a refusal stops the build.
pub const fields_of<R: Record>: List<Field> = R.fields()
