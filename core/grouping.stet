// Checks a table's groupings, and lays out its cells. Nothing here sees a record until the layout
// is fixed, so neither a cell nor a refusal can depend on one.

import ./bands { Bands }
import ./schema { Key, Kind }

// A choice takes no cuts. A numeric field needs at least one, and they make its bands.
pub data Grouping { field: Text, cuts: List<F64> = [] }

// A band includes its lower cut. The first has none, and the last has no upper one.
pub type Group = choice(Text) | band(from: F64?, below: F64?) | blank

Group is Shown {
  fn text(self) -> Text {
    match self {
      :choice(name) => name
      :band(from, below) => match (from, below) {
        (some(low), some(high)) => "{low} to under {high}"
        (some(low), none) => "{low} and over"
        (none, some(high)) => "under {high}"
        (none, none) => "any number"
      }
      :blank => "(blank)"  // No case's name has parentheses.
    }
  }
}

// Each case but the first names the field.
pub type GroupingError =
  | not_one_or_two(Int)
  | repeated(Text)
  | cannot_group(Text)
  | not_in_rows(Text)
  | cuts_on_a_choice(Text)
  | no_cuts(Text)
  | cut_not_finite(Text)
  | cuts_not_rising(Text)

GroupingError is Shown {
  fn text(self) -> Text {
    match self {
      :not_one_or_two(count) => "a table needs one or two groupings, but this has {count}"
      :repeated(field) => "both groupings are by {field}"
      :cannot_group(field) => "there's no numeric, true-or-false or choice field named {field}"
      :not_in_rows(field) => "the raw rows have no field named {field} with the record's type"
      :cuts_on_a_choice(field) => "{field} isn't numeric, so it can't have cuts"
      :no_cuts(field) => "{field} is numeric, so it needs at least one cut"
      :cut_not_finite(field) => "the cuts for {field} have to be finite"
      :cuts_not_rising(field) => "the cuts for {field} have to be strictly rising"
    }
  }
}

// A grouping that has been checked against its field.
pub data Axis { field: Text, split: Split, has_blanks: Bool, groups: List<Group> }

// How the values that aren't blank are told apart.
pub type Split = cases(List<Text>) | bands(Bands)

fn axis_for(keys: Map<Text, Key>, grouping: Grouping) -> Axis fails GroupingError {
  claim succeeds == is_valid(grouping, keys)
  claim if succeeds { result.is_for(grouping, keys) }

  key = keys.get(grouping.field) else fail :cannot_group(grouping.field)
  split = split_for(key.kind, grouping)
  var groups = split.groups()
  if key.has_blanks { groups.push(:blank) }
  Axis { field: grouping.field, split, has_blanks: key.has_blanks, groups }
}

fn split_for(kind: Kind, grouping: Grouping) -> Split fails GroupingError {
  Grouping { field, cuts } = grouping
  match kind {
    :not_in_rows => fail :not_in_rows(field)
    :choice(cases) => {
      if not cuts.is_empty() { fail :cuts_on_a_choice(field) }
      :cases(cases)
    }
    :number(scale) => {
      if cuts.is_empty() { fail :no_cuts(field) }
      if not cuts.all(cut => cut.is_finite()) { fail :cut_not_finite(field) }
      for at in 1..cuts.size {
        if cuts[at - 1] >= cuts[at] { fail :cuts_not_rising(field) }
      }

      :bands(Bands.new(scale, cuts))
    }
  }
}

fn Split.groups(self) -> List<Group> {
  match self {
    :cases(cases) => cases.map(name => Group.choice(name))
    :bands(Bands { cuts, .. }) => {
      List.filled_by(cuts.size + 1, at => Group.band(cuts.get(at - 1), cuts.get(at)))
    }
  }
}

// Returns the position of a value's group, or none if the field's type has no such value.
fn Axis.place(self, value: F64?) -> Int? {
  claim if @has_its_groups() and result is some(at) {
    0 <= at < @groups.size and @admits(@groups[at], value)
  }

  number = value else return if @has_blanks { @groups.size - 1 } else { none }
  match @split {
    :cases(cases) => number.to_int(0, cases.size - 1)
    :bands(bands) => bands.position_of(number)
  }
}

pub data Layout { first: Axis, second: Axis? }

pub fn Layout.new(keys: Map<Text, Key>, by: [Grouping]) -> Layout fails GroupingError {
  claim succeeds == are_valid(by, keys)
  claim if succeeds { result.is_for(by, keys) }

  match by {
    [only] => Layout { first: axis_for(keys, only), second: none }
    [first, second] => {
      layout = Layout { first: axis_for(keys, first), second: axis_for(keys, second) }
      if first.field == second.field { fail :repeated(first.field) }
      layout
    }
    else => fail :not_one_or_two(by.size)
  }
}

// With only one grouping, this is its field too, and `cell_of` ignores the second value.
pub fn Layout.last_field(self) -> Str {
  if @second is some(second) { second.field } else { @first.field }
}

// How many cells each of the first grouping's groups has.
fn Layout.width(self) -> Size { @second?.groups.size else 1 }

pub fn Layout.cell_count(self) -> Int { @first.groups.size * @width() }

// Returns a cell's group in each grouping. The first changes slowest.
pub fn Layout.groups_of(self, cell: Int) -> List<Group> {
  require 0 <= cell < @cell_count()
  claim @is_cell(cell, result)

  second = @second else return [@first.groups[cell]]
  [@first.groups[cell / second.groups.size], second.groups[cell % second.groups.size]]
}

// Returns the cell for someone with these values of the grouping fields.
pub fn Layout.cell_of(self, first_value: F64?, second_value: F64?) -> Int? {
  claim result == @cell_for(first_value, second_value)

  row = try @first.place(first_value)
  second = @second else return row
  row * second.groups.size + try second.place(second_value)
}

// The rest of this file is only for claims.

pub spec fn are_valid(by: [Grouping], keys: Map<Text, Key>) -> Bool {
  (by.size == 1 or by.size == 2 and by[0].field != by[1].field)
    and every grouping in by { is_valid(grouping, keys) }
}

spec fn is_valid(grouping: Grouping, keys: Map<Text, Key>) -> Bool {
  cuts = grouping.cuts
  keys.get(grouping.field) is some(key) and match key.kind {
    :not_in_rows => false
    :choice(_) => cuts.size == 0
    :number(_) => cuts.size > 0
      and (every cut in cuts { cut.is_finite() })
      and every at in 1..cuts.size { cuts[at - 1] < cuts[at] }
  }
}

// Returns true if the layout has just these groupings' groups, in their order.
pub spec fn Layout.is_for(self, by: [Grouping], keys: Map<Text, Key>) -> Bool {
  match @second {
    none => by.size == 1 and @first.is_for(by[0], keys)
    some(second) => by.size == 2 and @first.is_for(by[0], keys) and second.is_for(by[1], keys)
  }
}

spec fn Axis.is_for(self, grouping: Grouping, keys: Map<Text, Key>) -> Bool {
  @field == grouping.field
    and keys.get(@field) is some(key)
    and @has_blanks == key.has_blanks
    and @split.is_for(key.kind, grouping.cuts)
    and @has_its_groups()
}

spec fn Split.is_for(self, kind: Kind, cuts: [F64]) -> Bool {
  match self {
    :cases(cases) => kind is :choice(declared) and identical(cases, declared)
    :bands(bands) => kind is :number(scale) and bands.scale == scale and identical(bands.cuts, cuts)
  }
}

// Returns true if the groups are the cases or the bands in order, and then any blanks.
spec fn Axis.has_its_groups(self) -> Bool {
  answered = @groups.size - if @has_blanks { 1 } else { 0 }
  answered >= 0 and (if @has_blanks { @groups[answered] is :blank }) and match @split {
    :cases(cases) => answered == cases.size
      and every at, name in cases { @groups[at] is :choice(shown) and shown == name }
    :bands(bands) => answered == bands.cuts.size + 1
      and bands.has_its_thresholds()
      and every at in 0..answered {
        @groups[at] is :band(from, below)
          and identical(from, bands.cuts.get(at - 1))
          and identical(below, bands.cuts.get(at))
      }
  }
}

// Returns true if a value of the axis's field belongs in this group.
spec fn Axis.admits(self, group: Group, value: F64?) -> Bool {
  number = value else return group is :blank
  match @split {
    :cases(cases) => group is :choice(name)
      and number.to_int() is some(at)
      and 0 <= at < cases.size
      and cases[at] == name
    :bands(bands) => group is :band(from, below) and bands.scale.may_be_between(number, from, below)
  }
}

// Returns true if this is one cell for every group, or for every pair.
pub spec fn Layout.has_cell_count(self, count: Int) -> Bool {
  count == @first.groups.size * if @second is some(second) { second.groups.size } else { 1 }
}

// Returns true if these are the groups of the cell at this position.
pub spec fn Layout.is_cell(self, cell: Int, groups: [Group]) -> Bool {
  match @second {
    none => groups.size == 1 and identical(groups.get(0), @first.groups.get(cell))
    some(second) => groups.size == 2
      and second.groups.size > 0
      and identical(groups.get(0), @first.groups.get(cell / second.groups.size))
      and identical(groups.get(1), second.groups.get(cell % second.groups.size))
  }
}

pub spec fn Layout.cell_for(self, first_value: F64?, second_value: F64?) -> Int? {
  row = try @first.place(first_value)
  second = @second else return row
  row * second.groups.size + try second.place(second_value)
}

// Whichever cell someone is put in, the groups that it names are theirs.
pub proof fn a_cell_names_the_groups_of_its_people(
  layout: Layout,
  by: [Grouping],
  keys: Map<Text, Key>,
  cell: Int,
  groups: [Group],
  first_value: F64?,
  second_value: F64?,
) {
  require layout.is_for(by, keys), layout.is_cell(cell, groups)
  require layout.cell_for(first_value, second_value) == cell

  claim layout.first.admits(groups[0], first_value)
  claim if layout.second is some(second) { second.admits(groups[1], second_value) }

  if layout.second is some(second)
      and layout.first.place(first_value) is some(row)
      and second.place(second_value) is some(column) {
    // A cell's position splits back into the two that it was made from.
    prove cell / second.groups.size == row and cell % second.groups.size == column
  }
}
