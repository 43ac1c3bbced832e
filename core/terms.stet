// Splits the text of a `where` condition into words, and finds the fields that it names.

// A word is a name, a number, a quoted literal or a symbol.
pub type Term =
  | word(Text)
  | field(Text)
  | whole_record
  | brackets(opening: Text, inside: List<Term>)

// What a condition is on, which decides how it names a field.
pub type Scope =
  | value(field: Text)           // As `it`.
  | record(fields: Set<Text>)    // As `age`, `@age` or `self.age`.
  | narrowed(fields: Set<Text>)  // As `it.age`.

pub fn terms_of(condition: Str, scope: Scope) -> List<Term> {
  var at = 0
  read_terms(words_of(condition), edit at, scope)
}

// Reads to the end, or past the bracket that closes these terms.
// allow(may-not-terminate): each call starts at a later word
fn read_terms(words: [Str], edit at: Int, scope: Scope) -> List<Term> {
  var terms = List<Term>()
  while words.get(at) is some(word) {
    (term, size) = term_at(words, at, scope)
    at += size
    match word {
      ")" | "]" | "}" => break
      "(" | "[" | "\{" => terms.push(:brackets(word, read_terms(words, edit at, scope)))
      else => terms.push(term)
    }
  }

  terms
}

// A field may have one of these names, but then a condition has to write it after `@` or a dot.
const keywords = """
  and or not is in if else match while loop for var fn try catch return fail break continue true
  false none some edit take copy reveal with never atomic require invariant decreases expect fails
  """

// Returns the term that starts at this word, and how many words it takes.
fn term_at(words: [Str], at: Int, scope: Scope) -> (Term, Int) {
  // A member of something else, or an argument's label, may have a field's name too.
  if words.get(at - 1) == "." or words.get(at + 1) == ":" { return (:word(words[at]), 1) }

  match (scope, words[at..]) {
    (:value(field), ["it", ..]) => (:field(field), 1)
    (:narrowed(fields), ["it", ".", name, ..]) if fields.has(name) => (:field(name), 3)
    (:record(fields), ["self", ".", name, ..]) if fields.has(name) => (:field(name), 3)
    (:record(fields), ["@", name, ..]) if fields.has(name) => (:field(name), 2)
    (:record(fields), [name, ..]) if fields.has(name) and not keywords.words().has(name) => {
      (:field(name), 1)
    }
    (:narrowed(_), ["it", ..]) | (:record(_), ["self" | "@", ..]) => (:whole_record, 1)
    else => (:word(words[at]), 1)
  }
}

const spaces = ascii_set(" \t\r\n")
const name_characters = ascii_set_where(c => c.is_letter() or c.is_digit() or c == '_')
const comparing = ascii_set("<>=!")

fn words_of(condition: Str) -> List<Str> {
  var words = List<Str>(), at = condition.bytes.skip(0, spaces)
  while at < condition.size {
    // A quote that isn't closed is a word by itself, so that it can't hide what follows.
    end = word_end(condition, at) else at + 1
    words.push(condition[at..end])
    at = condition.bytes.skip(end, spaces)
  }

  words
}

// allow(may-not-terminate): a word inside a literal starts later than the literal does
fn word_end(text: [u8], at: Int) -> Int? {
  match text[at] {
    '"' | '\'' | '`' => literal_end(text, at)
    '.' => text.skip(at, ".")

    // A tag such as `:age` is one word, but the colon after a label isn't part of one.
    ':' if at == 0 or not name_characters.has(text[at - 1]) => text.skip(at + 1, name_characters)
    first if name_characters.has(first) => text.skip(at, name_characters)
    first if comparing.has(first) => text.skip(at, comparing)
    else => at + (try text.decode_char(at)).1
  }
}

fn literal_end(text: [u8], start: Int) -> Int? {
  is_raw = text[start] == '`'
  size = if is_raw {
    text.skip(start, "`") - start
  } else if text[start..].starts_with(`"""`) {
    3
  } else {
    1
  }

  quote = text[start..start + size]
  var at = start + size

  // A quote that ends its line is closed by one that starts a line.
  if text[at..].cut('\n').0.trim().is_empty() {
    while not text[at..].starts_with(quote) {
      at = text.skip(at + text[at..].find_or_end('\n'), spaces)
      if at == text.size { return none }
    }
  }

  while not (try text.slice(at, text.size)).starts_with(quote) {
    at = match try text.get(at) {
      '\\' if not is_raw => at + 2
      '{' if quote == `"` => try braces_end(text, at)
      else => at + 1
    }
  }

  at + size
}

// An interpolation may have braces and quotes of its own.
fn braces_end(text: [u8], start: Int) -> Int? {
  var at = start + 1
  while (try text.get(at)) != '}' {
    at = if text[at] == '{' { try braces_end(text, at) } else { try word_end(text, at) }
  }

  at + 1
}
