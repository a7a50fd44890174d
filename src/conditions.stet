// Tells from its text how a condition of a `where` bears on a field's range. type_parts gives no
// range for `0 <= amount <= Usd(100)`, just as it gives none for `paid <= amount`, but only the
// second can be passed over.

// The field that's asked about, as it's seen from the `where` that a condition is in.
pub type Subject =
  // On the field's own type, where it's `it`.
  | whole_value
  // On the record. This holds the field's name, and then those of all the record's fields.
  | field(Text, List<Text>)
  // On a refinement of the record, where the field "amount" is `it.amount`.
  | field_of_it(Text)

pub type Bearing =
  // It sets a fixed bound on the field, as `amount <= Usd(100)` does.
  | bounds
  // It sets none that shows, but may imply one, as `is_rating(stars)` does.
  | mentions
  | unrelated

// This is only for a condition that type_parts gives no range for. Finding a bound takes the
// condition's structure, since a wrong guess would refuse a range that's declared. Any word that's
// spelled like the field is a mention, since that only costs the limits of an integer type.
pub fn Subject.bearing_of(self, condition: Str) -> Bearing {
  if @scope().is_bounded_by(condition) { return :bounds }
  if @is_mentioned_in(condition) { :mentions } else { :unrelated }
}

// Whether this is the part that a range from type_parts is about.
pub fn Subject.is_part(self, part: Str) -> Bool {
  match self {
    :whole_value => part.is_empty()
    :field(name, _) | :field_of_it(name) => part == name
  }
}

const between_names = ascii_set_where(c => not (c.is_letter() or c.is_digit() or c == '_'))

fn Subject.is_mentioned_in(self, condition: Str) -> Bool {
  match self {
    :whole_value => true
    :field(name, _) | :field_of_it(name) => condition.split_in(between_names).has(name)
  }
}

// `name` is what a condition calls the field. `variables` has every name whose value depends on the
// record.
data Scope { name: Text, variables: List<Text> }

fn Subject.scope(self) -> Scope {
  match self {
    :whole_value => Scope { name: "it", variables: ["it"] }
    :field(name, fields) => Scope { name, variables: fields }
    :field_of_it(name) => Scope { name: "it.{name}", variables: ["it"] }
  }
}

// Whether the condition, or a part that `and` joins to the rest, compares the field itself with
// something that's the same for every record.
// allow(may-not-terminate): each call goes one bracket deeper in the caller's own source code.
fn Scope.is_bounded_by(self, condition: Str) -> Bool {
  tokens = tokens_of(condition)
  if tokens is ["if" | "match", ..] or tokens.has("or") { return false }

  var scope = self
  for part in tokens.split_where(token => token == "and") {
    if scope.is_bounded_in(part) { return true }
    if part.find("is") is some(at) { scope.variables.append(names_bound_by(part[at + 1..])) }
  }

  false
}

fn Scope.is_bounded_in(self, part: [Str]) -> Bool {
  if part is [only] {
    return inside(only) is some(condition) and @is_bounded_by(condition)
  }

  if part is ["not", ..] { return false }
  if part.find("is") is some(at) {
    return @is_field(part[..at]) and not part.has("not") and part.any(token => token.contains(".."))
  }

  // Comparisons chain, so any two neighbors may be the field and its bound.
  sides = part.split_where(token => token is "<" | "<=" | ">" | ">=" | "==")
  for at in 1..sides.size {
    (left, right) = (sides[at - 1], sides[at])
    if (@is_field(left) and @is_fixed(right)) or (@is_fixed(left) and @is_field(right)) {
      return true
    }
  }

  false
}

// A field that's converted, as in `Int(it)`, or counted in its `units`, is still the field.
// allow(may-not-terminate): each call goes one bracket deeper in the caller's own source code.
fn Scope.is_field(self, side: [Str]) -> Bool {
  token = side.last() else return false
  if side.size > 1 and not (side.size == 2 and is_type(side[0])) { return false }
  if inside(token) is some(inner) { return @is_field(tokens_of(inner)) }
  without_self(token) == @name or without_self(token) == "{@name}.units"
}

fn Scope.is_fixed(self, side: [Str]) -> Bool {
  words_in(side).all(word => not @variables.has(without_self(word).cut('.').0))
}

fn without_self(word: Str) -> Str { word.trim_prefix("@").trim_prefix("self.") }

fn is_type(word: Str) -> Bool {
  word[0] is 'A'..='Z' or (word[0] is 'i' | 'u' and word[1..].to_int() is not none)
}

// The names that a pattern may give to what it finds, such as `paid` in `some(paid)`.
fn names_bound_by(pattern: [Str]) -> List<Text> {
  words_in(pattern).filter(word => word[0] is 'a'..='z')
}

// The tokens at any depth.
// allow(may-not-terminate): each call goes one bracket deeper in the caller's own source code.
fn words_in(tokens: [Str]) -> List<Text> {
  var words = List<Text>()
  for token in tokens {
    if inside(token) is some(inner) {
      words.append(words_in(tokens_of(inner)))
    } else {
      words.push(token)
    }
  }

  words
}

// What's between a token's brackets, if it has any.
fn inside(token: Str) -> Str? {
  if token[0] is '(' | '[' | '{' { token.slice(1, token.size - 1) } else { none }
}

// A pair of brackets or quotes is one token, with all that's between them.
fn tokens_of(source: Str) -> List<Str> {
  var tokens = List<Str>(), start = 0
  while start < source.size {
    decreases source.size - start

    end = token_end(source, start)
    if not source[start].is_space() { tokens.push(source[start..end]) }
    start = end
  }

  tokens
}

// A word takes in its dots and colons, so `caps.paid`, `:paid` and the label `paid:` aren't `paid`.
const in_word = ascii_set_where(c => c.is_letter() or c.is_digit() or c is '_' | '.' | ':' | '@')
const in_operator = ascii_set("<>=!")

// allow(may-not-terminate): each call goes one bracket deeper in the caller's own source code.
fn token_end(source: Str, start: Size) -> Size {
  require start < source.size
  claim start < result <= source.size

  first = source[start]
  last: u8 = match first {
    '(' => ')'
    '[' => ']'
    '{' => '}'
    '"' | '\'' | '`' => first
    else => {
      end = source.bytes.skip(start, if in_word.has(first) { in_word } else { in_operator })
      (_, width) = source.decode_char(start) else panic("a token starts at a character")
      return max(end, start + width)
    }
  }

  var at = start + 1
  while at < source.size and source[at] != last {
    decreases source.size - at

    is_code = last != first or (first == '"' and source[at] == '{')
    is_escape = source[at] == '\\' and first != '`'
    at = if is_code { token_end(source, at) } else { at + 1 + Int(is_escape) }
  }

  min(at + 1, source.size)
}
