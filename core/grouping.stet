// Checks a table's groupings, and lays out its cells. Nothing here sees a record until the layout
// is fixed, so neither a cell nor a refusal can depend on one.

import ./schema { Key }

// A choice takes no cuts. A numeric field needs at least one, and they make its bands.
pub data Grouping { field: Text, cuts: List<F64> = [] }

// A band includes its lower cut. The first has none, and the last has no upper one.
pub type Group = choice(Text) | band(from: F64?, below: F64?) | blank

Group is Shown {
  fn text(self) -> Text {
    match self {
      :choice(name) => name
      :band(from, below) => match (from, below) {
        (some(low), some(high)) => "{low} to under {high}"
        (some(low), none) => "{low} and over"
        (none, some(high)) => "under {high}"
        (none, none) => "any number"
      }
      :blank => "(blank)"  // No case's name has parentheses.
    }
  }
}

// Each case but the first names the field.
pub type GroupingError =
  | not_one_or_two(Int)
  | repeated(Text)
  | cannot_group(Text)
  | not_in_rows(Text)
  | cuts_on_a_choice(Text)
  | no_cuts(Text)
  | cut_not_finite(Text)
  | cuts_not_rising(Text)

GroupingError is Shown {
  fn text(self) -> Text {
    match self {
      :not_one_or_two(count) => "a table needs one or two groupings, but this has {count}"
      :repeated(field) => "both groupings are by {field}"
      :cannot_group(field) => "there's no numeric, true-or-false or choice field named {field}"
      :not_in_rows(field) => "the raw rows have no field named {field} with the record's type"
      :cuts_on_a_choice(field) => "{field} isn't numeric, so it can't have cuts"
      :no_cuts(field) => "{field} is numeric, so it needs at least one cut"
      :cut_not_finite(field) => "the cuts for {field} have to be finite"
      :cuts_not_rising(field) => "the cuts for {field} have to be strictly rising"
    }
  }
}

// A grouping that has been checked against its field.
pub data Axis { field: Text, key: Key, cuts: List<F64>, groups: List<Group> }

fn axis_for(keys: Map<Text, Key>, grouping: Grouping) -> Axis fails GroupingError {
  Grouping { field, cuts } = grouping
  key = keys.get(field) else fail :cannot_group(field)
  var groups: List<Group> = match key.kind {
    :not_in_rows => fail :not_in_rows(field)
    :choice(cases) => {
      if not cuts.is_empty() { fail :cuts_on_a_choice(field) }
      cases.map(name => Group.choice(name))
    }
    :number(_, _) => {
      if cuts.is_empty() { fail :no_cuts(field) }
      if not cuts.all(cut => cut.is_finite()) { fail :cut_not_finite(field) }
      for at in 1..cuts.size {
        if cuts[at - 1] >= cuts[at] { fail :cuts_not_rising(field) }
      }

      List.filled_by(cuts.size + 1, at => Group.band(cuts.get(at - 1), cuts.get(at)))
    }
  }

  if key.has_blanks { groups.push(:blank) }
  Axis { field, key, cuts, groups }
}

// Returns the position of a value's group, or none if the field's type has no such value.
fn Axis.place(self, value: F64?) -> Int? {
  number = value else return if @key.has_blanks { @groups.size - 1 } else { none }
  match @key.kind {
    :not_in_rows => none
    :choice(cases) => number.to_int(0, cases.size - 1)
    :number(bounds, is_f32) => {
      banded = bounds.as_banded(number)
      @cuts.partition_point(cut => reaches(banded, cut, is_f32))
    }
  }
}

// An F32 that's written as 24.9 is a little less than a cut that's written the same way.
fn reaches(number: F64, cut: F64, is_f32: Bool) -> Bool {
  number >= cut or is_f32 and number >= F64(F32(cut))
}

pub data Layout { first: Axis, second: Axis? }

pub fn Layout.new(keys: Map<Text, Key>, by: [Grouping]) -> Layout fails GroupingError {
  match by {
    [only] => Layout { first: axis_for(keys, only), second: none }
    [first, second] => {
      layout = Layout { first: axis_for(keys, first), second: axis_for(keys, second) }
      if first.field == second.field { fail :repeated(first.field) }
      layout
    }
    else => fail :not_one_or_two(by.size)
  }
}

// How many cells each of the first grouping's groups has.
fn Layout.width(self) -> Size { @second?.groups.size else 1 }

pub fn Layout.cell_count(self) -> Int { @first.groups.size * @width() }

// Returns a cell's group in each grouping. The first changes slowest.
pub fn Layout.groups_of(self, cell: Int) -> List<Group> {
  require 0 <= cell < @cell_count()

  second = @second else return [@first.groups[cell]]
  [@first.groups[cell / second.groups.size], second.groups[cell % second.groups.size]]
}

// Returns the cell for someone with these values of the grouping fields.
pub fn Layout.cell_of(self, first_value: F64?, second_value: F64?) -> Int? {
  row = try @first.place(first_value)
  second = @second else return row
  row * second.groups.size + try second.place(second_value)
}
