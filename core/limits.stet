// Finds the conditions that may limit a field, but aren't a range that can be obeyed.
//
// type_parts only gives a range for the plainest limits, and gives any other condition as text. So
// this goes the safe way: a condition may limit each field that it names, unless it has a form
// that's known not to.

import type_parts { Rule }
import ./terms { Scope, Term, terms_of }

pub data UnreadLimit { field: Text, condition: Text }

// Lists each field, numeric or not, that one of the rules may limit without being obeyed.
pub fn unread_limits(rules: [Rule], scope: Scope) -> List<UnreadLimit> {
  var found = List<UnreadLimit>()
  for rule in rules {
    // A range is only looked for on a value or on the record itself.
    if rule.range?.unit == :number and scope is not :narrowed(_) { continue }

    for field in limited(terms_of(rule.source, scope), false, scope) {
      found.push(UnreadLimit { field, condition: rule.source })
    }
  }

  found
}

// Returns the fields that a condition may limit, or that its opposite may if it's negated.
// allow(may-not-terminate): each call has a smaller part of the condition
fn limited(terms: [Term], is_negated: Bool, scope: Scope) -> Set<Text> {
  // An `and` or an `or` may belong to the head of an `if`, so one with braces can't be split.
  if terms.any(term => term is :brackets("\{", _)) { return named(terms, scope) }

  for joiner in ["or", "and"] {
    parts = terms.split_where(term => term is :word(word) and word == joiner)
    if parts.size == 1 { continue }

    // Where just one part has to hold, a field is only limited if every part limits it.
    must_all_hold = (joiner == "and") != is_negated
    var found = limited(parts[0], is_negated, scope)
    for part in parts[1..] {
      next = limited(part, is_negated, scope)
      if must_all_hold { found.add_all(next) } else { found = found.intersection(next) }
    }

    return found
  }

  match terms {
    [:word("not"), ..] => limited(terms[1..], not is_negated, scope)
    [:brackets("(", inside)] => limited(inside, is_negated, scope)
    _ if terms.any(is_comparison) => limited_by_chain(terms, is_negated, scope)
    _ if rules_out_one_value(terms, is_negated) => Set()
    else => named(terms, scope)
  }
}

fn is_comparison(term: Term) -> Bool { term is :word("<" | "<=" | ">" | ">=" | "==" | "!=") }

// Each link counts by itself, so `0 <= hours <= age` limits hours.
fn limited_by_chain(terms: [Term], is_negated: Bool, scope: Scope) -> Set<Text> {
  unequal = Term.word(if is_negated { "==" } else { "!=" })
  sides = terms.split_where(is_comparison)
  var found = Set<Text>()
  for at, sign in terms.filter(is_comparison) {
    both = sides[at] + sides[at + 1]
    fields = named(both, scope)
    if sign != unequal and (fields.size == 1 or has_whole_record(both)) { found.add_all(fields) }
  }

  found
}

// These are the ways to do that without `!=`. The infinities go with NaN, as no bound allows them.
fn rules_out_one_value(terms: [Term], is_negated: Bool) -> Bool {
  match terms {
    [:field(_), :word("is"), :word("not"), ..] => not is_negated and is_one_value(terms[3..])
    [:field(_), :word("is"), :word("some"), :brackets(_, [:word("_")])] => not is_negated
    [:field(_), :word("is"), ..] => is_negated and is_one_value(terms[2..])
    [:field(_), :word("."), :word("is_nan"), :brackets(_, [])] => is_negated
    [:field(_), :word("."), :word("is_finite"), :brackets(_, [])] => not is_negated
    else => false
  }
}

fn is_one_value(pattern: [Term]) -> Bool { pattern is [:word(_)] | [:word("-"), :word(_)] }

// Whatever is given the whole record can read any of its fields.
fn named(terms: [Term], scope: Scope) -> Set<Text> {
  var found = Set<Text>()
  for term in terms {
    match term {
      :word(_) => {}
      :field(name) => { found.add(name) }
      :whole_record => if scope is :record(fields) | :narrowed(fields) { found.add_all(fields) }
      :brackets(_, inside) => found.add_all(named(inside, scope))
    }
  }

  found
}

fn has_whole_record(terms: [Term]) -> Bool {
  terms.any(
    term => term is :whole_record or term is :brackets(_, inside) and has_whole_record(inside)
  )
}
