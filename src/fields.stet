// Reads the fields of a caller's record type, and the ranges that its types declare.

import time { Date }
import type_parts { Optional, Rule }
import ./bands { Precision, Units }
import ./conditions { Subject }
import ./ranges { ExactEnds, FloatEnds, Range }

// What's known of a field from its type alone.
pub type Kind = category | number(Range) | unsupported

// What a field holds in one record. A Decimal is given as a count of its smallest unit.
pub type Value = missing | category(Text) | exact(i128) | float(F64)

pub data Field { position: Size, kind: Kind }

// A record whose fields can be found by name. A record with private fields lends them only to this
// module, so code elsewhere has to ask for this trait, and not for `record of` one.
pub trait Readable reads {
  find_field(name: Str) -> Field?
  value_at(self, position: Size) -> Value
}

every record of FieldType is Readable {
  // A field's range is the narrowest that its own type and the record's `where` declare.
  fn find_field(name: Str) -> Field? {
    var names = Self.facts.skipped.map(skipped => "{skipped}")
    for part in Self { names.push(part.name) }
    for part<F> in Self {
      if part.name == name {
        kind = F.kind().narrowed(Self.facts.rules, :field(name, names))
        return Field { position: part.index, kind }
      }
    }

    none
  }

  fn value_at(self, position: Size) -> Value {
    for part in Self {
      if part.index == position { return self[part].field_value() }
    }

    panic("the position came from find_field")
  }
}

// Without this block a refined record would answer as its parent does, and lose its own conditions.
every wrapper of Readable is Readable {
  fn find_field(name: Str) -> Field? {
    for _<F> in Self {
      field = try F.find_field(name)
      return Field { ..field, kind: field.kind.narrowed(Self.facts.rules, :field_of_it(name)) }
    }

    panic("a wrapper has a part")
  }

  fn value_at(self, position: Size) -> Value {
    for part in Self { return self[part].value_at(position) }
    panic("a wrapper has a part")
  }
}

// Every type meets this, so that a record may have fields of any type beside the chosen ones.
pub trait FieldType reads {
  kind() -> Kind
  field_value(self) -> Value
}

fn Kind.narrowed(self, rules: [Rule], subject: Subject) -> Kind {
  if self is :number(range) { :number(range.narrowed(rules, subject)) } else { self }
}

// An unsigned type's 0 is as good as declared.
fn integers(low: Units?, high: Units?) -> Kind {
  ends = ExactEnds { low, high, is_low_implied: low != 0, is_high_implied: true }
  :number(Range { ends: :exact(ends) })
}

fn floats(precision: Precision) -> Kind { :number(Range { ends: :float(FloatEnds { precision }) }) }

// The limits of a type of over 16 bits don't count as a range, since real data would all fall in
// one or two of its bands.
pub Int is FieldType {
  fn kind() -> Kind { integers(none, none) }
  fn field_value(self) -> Value { :exact(self) }
}

pub SafeInt is FieldType {
  fn kind() -> Kind { integers(none, none) }
  fn field_value(self) -> Value { :exact(self) }
}

pub i128 is FieldType {
  fn kind() -> Kind { integers(none, none) }
  fn field_value(self) -> Value { :exact(self) }
}

pub u64 is FieldType {
  fn kind() -> Kind { integers(0, none) }
  fn field_value(self) -> Value { :exact(self) }
}

pub Size is FieldType {
  fn kind() -> Kind { integers(0, none) }
  fn field_value(self) -> Value { :exact(self) }
}

pub u8 is FieldType {
  fn kind() -> Kind { integers(u8.min_value(), u8.max_value()) }
  fn field_value(self) -> Value { :exact(self) }
}

pub u16 is FieldType {
  fn kind() -> Kind { integers(u16.min_value(), u16.max_value()) }
  fn field_value(self) -> Value { :exact(self) }
}

pub u32 is FieldType {
  fn kind() -> Kind { integers(0, none) }
  fn field_value(self) -> Value { :exact(self) }
}

pub i8 is FieldType {
  fn kind() -> Kind { integers(i8.min_value(), i8.max_value()) }
  fn field_value(self) -> Value { :exact(self) }
}

pub i16 is FieldType {
  fn kind() -> Kind { integers(i16.min_value(), i16.max_value()) }
  fn field_value(self) -> Value { :exact(self) }
}

pub i32 is FieldType {
  fn kind() -> Kind { integers(none, none) }
  fn field_value(self) -> Value { :exact(self) }
}

pub F64 is FieldType {
  fn kind() -> Kind { floats(:double) }
  fn field_value(self) -> Value { :float(self) }
}

pub F32 is FieldType {
  fn kind() -> Kind { floats(:single) }
  fn field_value(self) -> Value { :float(self) }
}

pub Text is FieldType {
  fn kind() -> Kind { :category }
  fn field_value(self) -> Value { :category(self) }
}

pub Bool is FieldType {
  fn kind() -> Kind { :category }
  fn field_value(self) -> Value { :category("{self}") }
}

pub Char is FieldType {
  fn kind() -> Kind { :category }
  fn field_value(self) -> Value { :category("{self}") }
}

pub Date is FieldType {
  fn kind() -> Kind { :category }
  fn field_value(self) -> Value { :category("{self}") }
}

pub Optional<T: FieldType> is FieldType {
  fn kind() -> Kind { T.kind() }
  fn field_value(self) -> Value {
    if self is some(inner) { inner.field_value() } else { :missing }
  }
}

every Decimal is FieldType {
  fn kind() -> Kind {
    :number(Range { ends: :exact(ExactEnds { places: Self.places }) })
  }

  fn field_value(self) -> Value { :exact(@units) }
}

// A refined or distinct type, a Box or a Frozen, whose one part is the type beneath.
every wrapper of FieldType is FieldType {
  fn kind() -> Kind {
    for _<F> in Self { return F.kind().narrowed(Self.facts.rules, :whole_value) }
    panic("a wrapper has a part")
  }

  fn field_value(self) -> Value {
    for part in Self { return self[part].field_value() }
    panic("a wrapper has a part")
  }
}

every variant of FieldType is FieldType {
  fn kind() -> Kind { :category }
  fn field_value(self) -> Value {
    match self {
      for case(_) => :category(case.name)
    }
  }
}

every other type is FieldType {
  fn kind() -> Kind { :unsupported }
  fn field_value(self) -> Value { panic("a field of this type can't be chosen") }
}
