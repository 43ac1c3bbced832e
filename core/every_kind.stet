// Code that goes through a type's parts is proved for one type at a time. So this record has a
// field of each kind, and the lemma says that each is read by its own name, whatever it holds.

part of schema

data EveryKind {
  int: Int,
  i8: i8,
  i16: i16,
  i32: i32,
  i128: i128,
  u8: u8,
  u16: u16,
  u32: u32,
  u64: u64,
  size: Size,
  safe: SafeInt,
  f32: F32,
  f64: F64,
  decimal: Hundredths,
  refined: Int where 0 <= it <= 120,
  distinct: Points,
  optional: i16?,
  text: Text,
  bool: Bool,
  choice: Side?,
}

type Hundredths = Decimal(2)
type Points = distinct Int
type Side = left | middle | right

spec fn is_read_as(row: EveryKind, name: Str, value: F64?) -> Bool {
  identical(Record.number(row, name), value)
}

pub proof fn each_kind_of_field_is_read(row: EveryKind) {
  claim is_read_as(row, "int", F64(row.int))
  claim is_read_as(row, "i8", F64(row.i8))
  claim is_read_as(row, "i16", F64(row.i16))
  claim is_read_as(row, "i32", F64(row.i32))
  claim is_read_as(row, "i128", F64(row.i128))
  claim is_read_as(row, "u8", F64(row.u8))
  claim is_read_as(row, "u16", F64(row.u16))
  claim is_read_as(row, "u32", F64(row.u32))
  claim is_read_as(row, "u64", F64(row.u64))
  claim is_read_as(row, "size", F64(row.size))
  claim is_read_as(row, "safe", F64(row.safe))
  claim is_read_as(row, "f32", F64(row.f32))
  claim is_read_as(row, "f64", row.f64)
  claim is_read_as(row, "decimal", F64(row.decimal))
  claim is_read_as(row, "refined", F64(row.refined))
  claim is_read_as(row, "distinct", F64(Int(row.distinct)))
  claim is_read_as(row, "optional", row.optional.map(value => F64(value)))
  claim is_read_as(row, "bool", if row.bool { 1.0 } else { 0.0 })
  claim is_read_as(row, "choice", row.choice.map(side => F64(Int(side))))
  claim is_read_as(row, "text", none) and is_read_as(row, "missing", none)
}

// A generic function's claims are only proved for the types that something calls it with.
pub fn bounds_in_hundredths(given: [ranges.Range]) -> Bounds fails ranges.Problem {
  ranges.decimal_bounds<Hundredths>(given)
}
