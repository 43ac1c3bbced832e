// Reads `where` conditions as limits on fields. Each one is either a range that's obeyed, or can't
// be read, or isn't a limit.
//
// type_parts only gives a range for the plainest limits, and gives any other condition as text. So
// this goes the safe way: a condition may limit each field that it names, unless it has a form
// that's known not to.

import type_parts { Rule }
import ./ranges { End, Range }
import ./terms { Scope, Term, terms_of }

// A condition that limits a field, or may. It has no range if it can't be read.
pub data Limit { field: Text, condition: Str, range: Range? }

pub data UnreadLimit { condition: Text }

// It follows the field's name in a refusal.
pub UnreadLimit is Shown {
  fn text(self) -> Text {
    "may be limited by `{@condition}`, which can't be read. {how_to_write_a_limit}"
  }
}

const how_to_write_a_limit = "Write a limit as a comparison of the field with a number, as in "
  + "`where 0 <= it <= 500`, or with a constant that's set to one, as in `const cap: Usd = 500`. "
  + "Put it on the field, its type or the record, and not on a type that narrows the record. "
  + "Separate it from other conditions with a comma, and not with `and`. "
  + "If this condition isn't a limit, move it to the raw rows' type, and load those by `from_raw`."

// Lists the limits that the rules put on any field, numeric or not.
pub fn limits_in(rules: [Rule], scope: Scope) -> List<Limit> {
  claim every limit in result { limit.is_literal_without_constants(scope) }

  var found = List<Limit>()
  for rule in rules {
    if as_range(rule, scope) is some(limit) {
      found.push(limit)
      continue
    }

    for field in limited(terms_of(rule.source, scope), false, scope) {
      found.push(Limit { field, condition: rule.source, range: none })
    }
  }

  found
}

// Returns the range of each limit, or refuses the first one that has none.
pub fn ranges_of(limits: [Limit]) -> List<Range> fails UnreadLimit {
  claim succeeds == every limit in limits { limit.range is not none }
  claim if succeeds {
    result.size == limits.size and every at, range in result { limits[at].range == range }
  }

  var ranges = List<Range>()
  for limit in limits {
    ranges.push(limit.range else fail UnreadLimit { condition: limit.condition })
  }

  ranges
}

// This alone decides which rules are obeyed.
fn as_range(rule: Rule, scope: Scope) -> Limit? {
  given = try rule.range
  if given.unit is not :number { return none }

  (field, written_as): (Str, Str) = match scope {
    :value(name) => (name, "it")
    :record(_) => (given.part, given.part)
    :narrowed(_) => return none
  }

  has_constant = names_a_constant(rule.source, written_as)
  range = Range { low: end_of(given.low, has_constant), high: end_of(given.high, has_constant) }
  Limit { field, condition: rule.source, range }
}

fn end_of(given: type_parts.End?, has_constant: Bool) -> End? {
  type_parts.End { words, whole, is_open } = try given
  End { words, whole, is_open, is_approximate: has_constant and whole is none }
}

const punctuation = ascii_set(" \n<=>().+-")

// Any word that it doesn't know counts as a constant, which can only raise the sensitivity. That
// includes `@x` and `self.x`. `terms_of` would see the field in those, so splitting by it here
// would lower the sensitivity that such a record gets.
fn names_a_constant(condition: Str, written_as: Str) -> Bool {
  condition.split_in(punctuation).any(word => {
    word.get(0) is some(first) and not first.is_digit() and word != written_as and word != "and"
  })
}

// Returns the fields that a condition may limit, or that its opposite may if it's negated.
// allow(may-not-terminate): each call has a smaller part of the condition
fn limited(terms: [Term], is_negated: Bool, scope: Scope) -> Set<Text> {
  // An `and` or an `or` may belong to the head of an `if`, so one with braces can't be split.
  if terms.any(term => term is :brackets("\{", _)) { return named(terms, scope) }

  for joiner in ["or", "and"] {
    parts = terms.split_where(term => term is :word(word) and word == joiner)
    if parts.size == 1 { continue }

    // Where just one part has to hold, a field is only limited if every part limits it.
    must_all_hold = (joiner == "and") != is_negated
    var found = limited(parts[0], is_negated, scope)
    for part in parts[1..] {
      next = limited(part, is_negated, scope)
      if must_all_hold { found.add_all(next) } else { found = found.intersection(next) }
    }

    return found
  }

  match terms {
    [:word("not"), ..] => limited(terms[1..], not is_negated, scope)
    [:brackets("(", inside)] => limited(inside, is_negated, scope)
    _ if terms.any(is_comparison) => limited_by_chain(terms, is_negated, scope)
    _ if rules_out_one_value(terms, is_negated) => Set()
    else => named(terms, scope)
  }
}

fn is_comparison(term: Term) -> Bool { term is :word("<" | "<=" | ">" | ">=" | "==" | "!=") }

// Each link counts by itself, so `0 <= hours <= age` limits hours.
fn limited_by_chain(terms: [Term], is_negated: Bool, scope: Scope) -> Set<Text> {
  unequal = Term.word(if is_negated { "==" } else { "!=" })
  sides = terms.split_where(is_comparison)
  var found = Set<Text>()
  for at, sign in terms.filter(is_comparison) {
    both = sides[at] + sides[at + 1]
    fields = named(both, scope)
    if sign != unequal and (fields.size == 1 or has_whole_record(both)) { found.add_all(fields) }
  }

  found
}

// These are the ways to do that without `!=`. The infinities go with NaN, as no bound allows them.
fn rules_out_one_value(terms: [Term], is_negated: Bool) -> Bool {
  match terms {
    [:field(_), :word("is"), :word("not"), ..] => not is_negated and is_one_value(terms[3..])
    [:field(_), :word("is"), :word("some"), :brackets(_, [:word("_")])] => not is_negated
    [:field(_), :word("is"), ..] => is_negated and is_one_value(terms[2..])
    [:field(_), :word("."), :word("is_nan"), :brackets(_, [])] => is_negated
    [:field(_), :word("."), :word("is_finite"), :brackets(_, [])] => not is_negated
    else => false
  }
}

fn is_one_value(pattern: [Term]) -> Bool { pattern is [:word(_)] | [:word("-"), :word(_)] }

// Whatever is given the whole record can read any of its fields.
fn named(terms: [Term], scope: Scope) -> Set<Text> {
  var found = Set<Text>()
  for term in terms {
    match term {
      :word(_) => {}
      :field(name) => { found.add(name) }
      :whole_record => if scope is :record(fields) | :narrowed(fields) { found.add_all(fields) }
      :brackets(_, inside) => found.add_all(named(inside, scope))
    }
  }

  found
}

fn has_whole_record(terms: [Term]) -> Bool {
  terms.any(
    term => term is :whole_record or term is :brackets(_, inside) and has_whole_record(inside)
  )
}

spec fn Limit.is_literal_without_constants(self, scope: Scope) -> Bool {
  written_as: Str = if scope is :value(_) { "it" } else { @field }
  if @range is some(range) and not names_a_constant(@condition, written_as) { range.is_literal() }
}
