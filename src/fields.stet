// Reads the fields of a caller's record type, and the ranges that its types declare.

import time { Date }
import type_parts { End, Optional, Rule }
import ./bands { FloatEnd, Precision, Units }
import ./conditions { Subject }

// What's known of a field from its type alone. An end is none if nothing declares it.
pub type Kind = category | exact(ExactRange) | float(FloatRange) | unsupported

// An end is implied if it's just the limit of an integer type, and no `where` declares one. A bound
// that can't be read may be narrower than either end, so a range that has one mustn't be cut.
pub data ExactRange {
  low: Units?,
  high: Units?,
  places: Size = 0,
  is_low_implied: Bool = false,
  is_high_implied: Bool = false,
  has_unread_bound: Bool = false,
}

pub data FloatRange {
  low: FloatEnd? = none,
  high: FloatEnd? = none,
  precision: Precision = :double,
  has_unread_bound: Bool = false,
}

// What a field holds in one record. A Decimal is given as a count of its smallest unit.
pub type Value = missing | category(Text) | exact(i128) | float(F64)

pub data Field { position: Size, kind: Kind }

// A record whose fields can be found by name. A record with private fields lends them only to this
// module, so code elsewhere has to ask for this trait, and not for `record of` one.
pub trait Readable reads {
  find_field(name: Str) -> Field?
  value_at(self, position: Size) -> Value
}

every record of FieldType is Readable {
  // A field's range is the narrowest that its own type and the record's `where` declare.
  fn find_field(name: Str) -> Field? {
    var names = Self.facts.skipped.map(skipped => "{skipped}")
    for part in Self { names.push(part.name) }
    for part<F> in Self {
      if part.name == name {
        kind = narrowed(F.kind(), Self.facts.rules, :field(name, names))
        return Field { position: part.index, kind }
      }
    }

    none
  }

  fn value_at(self, position: Size) -> Value {
    for part in Self {
      if part.index == position { return self[part].field_value() }
    }

    panic("the position came from find_field")
  }
}

// Without this block a refined record would answer as its parent does, and lose its own conditions.
every wrapper of Readable is Readable {
  fn find_field(name: Str) -> Field? {
    for _<F> in Self {
      field = try F.find_field(name)
      return Field { ..field, kind: narrowed(field.kind, Self.facts.rules, :field_of_it(name)) }
    }

    panic("a wrapper has a part")
  }

  fn value_at(self, position: Size) -> Value {
    for part in Self { return self[part].value_at(position) }
    panic("a wrapper has a part")
  }
}

// Every type meets this, so that a record may have fields of any type beside the chosen ones.
pub trait FieldType reads {
  kind() -> Kind
  field_value(self) -> Value
}

fn narrowed(take kind: Kind, rules: [Rule], subject: Subject) -> Kind {
  var narrow = kind, is_mentioned = false
  for rule in rules {
    range = rule.range else {
      match subject.bearing_of(rule.source) {
        :bounds => narrow.note_unread_bound()
        :mentions => is_mentioned = true
        :unrelated => {}
      }

      continue
    }

    if not subject.is_part(range.part) or range.unit != :number { continue }
    match edit narrow {
      :exact(exact) => exact.narrow(range.low, range.high)
      :float(float) => float.narrow(range.low, range.high)
      :category | :unsupported => {}
    }
  }

  // A condition such as `is_rating(it)` may bound the field without showing it, and then bands of
  // the integer type's range would be useless.
  if edit narrow is :exact(exact) and is_mentioned {
    if exact.is_low_implied { exact.low = none }
    if exact.is_high_implied { exact.high = none }
  }

  narrow
}

fn Kind.note_unread_bound(edit self) {
  match edit self {
    :exact(exact) => exact.has_unread_bound = true
    :float(float) => float.has_unread_bound = true
    :category | :unsupported => {}
  }
}

fn ExactRange.narrow(edit self, low: End?, high: End?) {
  if low is some(end) and @read(end, 1) is some(units) {
    @low = max(units, @low else units)
    @is_low_implied = false
  }

  if high is some(end) and @read(end, -1) is some(units) {
    @high = min(units, @high else units)
    @is_high_implied = false
  }
}

// An end that's too far out to be Units is wider than any that can be cut, so it's just left out.
fn ExactRange.read(edit self, end: End, inward: Int) -> Units? {
  units = units_inside(end, @places, inward)
  if units is none { @has_unread_bound = true }
  Units.of(try units)
}

// Returns the value at this end of a range, which for an open end is one step `inward`. It reads
// the digits as they're written, since a float would round a large amount.
fn units_inside(end: End, places: Size, inward: Int) -> i128? {
  words = end.words.lower_ascii()
  (number, exponent) = words.cut('e')
  (whole, decimals) = number.cut('.')
  fraction = decimals else ""
  shift = places + (try (exponent else "0").to_int()) - fraction.size
  digits = i128.parse(whole + fraction + "0".repeat(max(shift, 0))) catch _ { return none }
  units = digits / try 10.checked_pow(max(-shift, 0))
  if end.is_open { units.checked_add(inward) } else { units }
}

fn FloatRange.narrow(edit self, low: End?, high: End?) {
  if low is some(end) and float_end(end) is some(new) {
    if @low is none or (@low is some(known) and is_tighter(new, known, 1.0)) { @low = new }
  }

  if high is some(end) and float_end(end) is some(new) {
    if @high is none or (@high is some(known) and is_tighter(new, known, -1.0)) { @high = new }
  }
}

fn float_end(end: End) -> FloatEnd? {
  FloatEnd { value: try end.words.to_float(), is_open: end.is_open }
}

fn is_tighter(end: FloatEnd, other: FloatEnd, inward: F64) -> Bool {
  end.value * inward > other.value * inward or (end.value == other.value and end.is_open)
}

// An unsigned type's 0 is as good as declared.
fn integers(low: Units?, high: Units?) -> Kind {
  :exact(ExactRange { low, high, is_low_implied: low != 0, is_high_implied: true })
}

// The limits of a type of over 16 bits don't count as a range, since real data would all fall in
// one or two of its bands.
pub Int is FieldType {
  fn kind() -> Kind { integers(none, none) }
  fn field_value(self) -> Value { :exact(self) }
}

pub SafeInt is FieldType {
  fn kind() -> Kind { integers(none, none) }
  fn field_value(self) -> Value { :exact(self) }
}

pub i128 is FieldType {
  fn kind() -> Kind { integers(none, none) }
  fn field_value(self) -> Value { :exact(self) }
}

pub u64 is FieldType {
  fn kind() -> Kind { integers(0, none) }
  fn field_value(self) -> Value { :exact(self) }
}

pub Size is FieldType {
  fn kind() -> Kind { integers(0, none) }
  fn field_value(self) -> Value { :exact(self) }
}

pub u8 is FieldType {
  fn kind() -> Kind { integers(u8.min_value(), u8.max_value()) }
  fn field_value(self) -> Value { :exact(self) }
}

pub u16 is FieldType {
  fn kind() -> Kind { integers(u16.min_value(), u16.max_value()) }
  fn field_value(self) -> Value { :exact(self) }
}

pub u32 is FieldType {
  fn kind() -> Kind { integers(0, none) }
  fn field_value(self) -> Value { :exact(self) }
}

pub i8 is FieldType {
  fn kind() -> Kind { integers(i8.min_value(), i8.max_value()) }
  fn field_value(self) -> Value { :exact(self) }
}

pub i16 is FieldType {
  fn kind() -> Kind { integers(i16.min_value(), i16.max_value()) }
  fn field_value(self) -> Value { :exact(self) }
}

pub i32 is FieldType {
  fn kind() -> Kind { integers(none, none) }
  fn field_value(self) -> Value { :exact(self) }
}

pub F64 is FieldType {
  fn kind() -> Kind { :float(FloatRange {}) }
  fn field_value(self) -> Value { :float(self) }
}

pub F32 is FieldType {
  fn kind() -> Kind { :float(FloatRange { precision: :single }) }
  fn field_value(self) -> Value { :float(self) }
}

pub Text is FieldType {
  fn kind() -> Kind { :category }
  fn field_value(self) -> Value { :category(self) }
}

pub Bool is FieldType {
  fn kind() -> Kind { :category }
  fn field_value(self) -> Value { :category("{self}") }
}

pub Char is FieldType {
  fn kind() -> Kind { :category }
  fn field_value(self) -> Value { :category("{self}") }
}

pub Date is FieldType {
  fn kind() -> Kind { :category }
  fn field_value(self) -> Value { :category("{self}") }
}

pub Optional<T: FieldType> is FieldType {
  fn kind() -> Kind { T.kind() }
  fn field_value(self) -> Value {
    if self is some(inner) { inner.field_value() } else { :missing }
  }
}

every Decimal is FieldType {
  fn kind() -> Kind {
    :exact(ExactRange { low: none, high: none, places: Self.places })
  }

  fn field_value(self) -> Value { :exact(@units) }
}

// A refined or distinct type, a Box or a Frozen, whose one part is the type beneath.
every wrapper of FieldType is FieldType {
  fn kind() -> Kind {
    for _<F> in Self { return narrowed(F.kind(), Self.facts.rules, :whole_value) }
    panic("a wrapper has a part")
  }

  fn field_value(self) -> Value {
    for part in Self { return self[part].field_value() }
    panic("a wrapper has a part")
  }
}

every variant of FieldType is FieldType {
  fn kind() -> Kind { :category }
  fn field_value(self) -> Value {
    match self {
      for case(_) => :category(case.name)
    }
  }
}

every other type is FieldType {
  fn kind() -> Kind { :unsupported }
  fn field_value(self) -> Value { panic("a field of this type can't be chosen") }
}
