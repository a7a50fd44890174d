// Says which stratum a record belongs to, and what it adds to that stratum's spread.

import ./bands { BandCount, ExactBands, FloatBands, decimal_text }
import ./edges { Edges }
import ./fields { Field, Readable }
import ./limits { Limits }
import ./points { Edge, Misfit, Point, exact_edge, float_edge }
import ./ranges { Range }

// How one field divides the records: by each value that it takes, into bands of equal width, or
// into bands between listed edges.
pub type By = value(Text) | bands(Text, BandCount) | edges(Text, List<Text>)

// A record is a key item if this field is at or above `high`, or at or below `low`.
pub data KeyItems { field: Text, low: Text? = none, high: Text? = none }

// Where a record falls on one field. Bands count from 0, and `missing` is for a field that's none
// or NaN. A key item has the one label `key_item`, in place of any others.
pub type Label = missing | value(Text) | band(Int) | key_item

// Each case holds the field's name, and then the plan's number if one is at fault.
pub type FieldError =
  | no_such_field(Text)
  | unsupported(Text)
  | not_a_number(Text)
  | no_range(Text)
  | needs_bands(Text)
  | no_edges(Text)
  | edges_out_of_order(Text)
  | no_limits(Text)
  | limits_out_of_order(Text)
  | not_finite(Text, Text)
  | too_fine(Text, Text)

FieldError is Shown {
  fn text(self) -> Text {
    match self {
      :no_such_field(name) => "the record has no field named {name}"
      :unsupported(name) => "{name} isn't a number, text, a Bool, a Char, a date or a variant"
      :not_a_number(name) => "{name} isn't a number"
      :no_range(name) =>
        "{name} has no range that can be read, to cut into bands: list the edges with `:edges`, or "
          + "declare both ends in a condition that says nothing else, as in `where 0 <= it <= 100, "
          + "it != 13`. Put it on the field's type or the record itself, and not on a refinement "
          + "of the record. Write each bound as a number, or as a constant that's set to one, as "
          + "in `const limit: Usd = 100` and not `Usd(100)`"
      :needs_bands(name) => "{name} is a float, so it has to be cut into bands"
      :no_edges(name) => "{name} has no edges to be cut at"
      :edges_out_of_order(name) => "the edges of {name} don't strictly rise, after any rounding"
      :no_limits(name) => "{name} has neither a low nor a high limit for key items"
      :limits_out_of_order(name) =>
        "the low limit of {name} isn't below the high one, after any rounding"
      :not_finite(name, number) => "\"{number}\" isn't a finite number for {name}"
      :too_fine(name, number) => "{number} is finer than {name} can hold"
    }
  }
}

type Cut = each_value(Size) | exact(ExactBands) | float(FloatBands) | listed(Edges)
data Basis { name: Text, position: Size, cut: Cut }
data Measure { position: Size, unit: F64 }
data KeyField { position: Size, limits: Limits }

pub type Grouping<R> { bases: List<Basis>, measure: Measure?, key: KeyField? }

pub fn Grouping.new<R: Readable>(
  by: [By],
  spread_of: Str?,
  key_items: KeyItems? = none,
) -> Grouping<R> fails FieldError {
  var bases = List<Basis>()
  for choice in by {
    bases.push(match choice {
      :value(name) => basis_of_values(name, chosen<R>(name))
      :bands(name, count) => basis_of_bands(name, chosen<R>(name), count)
      :edges(name, numbers) => basis_of_edges(name, chosen<R>(name), numbers)
    })
  }

  measure = if spread_of is some(name) { some(measure_of(name, chosen<R>(name))) } else { none }
  key = key_items.map(items => key_field_of(items, chosen<R>(items.field)))
  Grouping { bases, measure, key }
}

fn chosen<R: Readable>(name: Str) -> Field fails FieldError {
  R.find_field(name) else fail :no_such_field(name)
}

fn range_of(name: Str, field: Field) -> Range fails FieldError {
  :number(range) = field.kind else fail :not_a_number(name)
  range
}

fn basis_of_values(name: Str, field: Field) -> Basis fails FieldError {
  places = match field.kind {
    :category => 0
    :number(range) => match range.ends {
      :exact(ends) => ends.places
      :float(_) => fail :needs_bands(name)
    }
    :unsupported => fail :unsupported(name)
  }

  Basis { name, position: field.position, cut: :each_value(places) }
}

fn basis_of_bands(name: Str, field: Field, count: BandCount) -> Basis fails FieldError {
  range = range_of(name, field)
  if range.has_unread_bound { fail :no_range(name) }
  cut: Cut = match range.ends {
    :exact(ends) => {
      (some(low), some(high)) = (ends.low, ends.high) else fail :no_range(name)
      if low > high { fail :no_range(name) }
      :exact(ExactBands.new(low, high, ends.places, count))
    }
    :float(ends) => {
      (some(low), some(high)) = (ends.low, ends.high) else fail :no_range(name)
      :float(FloatBands.new(low, high, count, ends.precision))
    }
  }

  Basis { name, position: field.position, cut }
}

fn basis_of_edges(name: Str, field: Field, numbers: [Text]) -> Basis fails FieldError {
  if numbers.is_empty() { fail :no_edges(name) }
  edges = Edges.of(numbers.map(number => edge_of(name, field, number)))
    else fail :edges_out_of_order(name)
  Basis { name, position: field.position, cut: :listed(edges) }
}

fn key_field_of(items: KeyItems, field: Field) -> KeyField fails FieldError {
  name = items.field
  low = items.low.map(number => edge_of(name, field, number).point)
  high = items.high.map(number => edge_of(name, field, number).point)
  if low is none and high is none { fail :no_limits(name) }
  if (low, high) is (some(lower), some(upper)) and not lower.is_below(upper) {
    fail :limits_out_of_order(name)
  }

  KeyField { position: field.position, limits: Limits { low, high } }
}

fn edge_of(name: Str, field: Field, number: Str) -> Edge fails FieldError {
  match range_of(name, field).ends {
    :exact(ends) => exact_edge(number, ends.places) catch e { fail refusal(name, number, e) }
    :float(ends) => float_edge(number, ends.precision) catch e { fail refusal(name, number, e) }
  }
}

fn refusal(name: Str, number: Str, misfit: Misfit) -> FieldError {
  match misfit {
    :not_finite => :not_finite(name, number)
    :too_fine => :too_fine(name, number)
  }
}

fn measure_of(name: Str, field: Field) -> Measure fails FieldError {
  match range_of(name, field).ends {
    :exact(ends) => Measure { position: field.position, unit: 10.0.powi(ends.places) }
    :float(_) => Measure { position: field.position, unit: 1.0 }
  }
}

// Two records are in the same stratum exactly when they have the same labels.
pub fn Grouping.labels<R: Readable>(self, record: R) -> List<Label> {
  claim (result == [:key_item]) == @is_key_item(record)

  // Unless it's a key item, a value is in the band that its listed edges give it.
  claim @is_key_item(record)
    or (result.size == @bases.size and every at, basis in @bases {
      if basis.cut is :listed(edges) and Point.of(record.value_at(basis.position)) is some(value) {
        result[at] is :band(band) and edges.is_in_band(value, band)
      }
    })

  if @is_key_item(record) { return [:key_item] }
  @bases.map(basis => match (basis.cut, record.value_at(basis.position)) {
    (_, :missing) => Label.missing
    (:each_value(_), :category(text)) => :value(text)
    (:each_value(places), :exact(units)) => :value(decimal_text(units, places))
    // An end that's a named Decimal constant is reported as a float, so if it has more than 15
    // digits, a valid value may lie just beyond it.
    (:exact(bands), :exact(units)) => :band(bands.band_of(units.clamp(bands.low, bands.high)))
    (:float(bands), :float(value)) => :band(bands.band_of(value))
    (:listed(edges), value) => if Point.of(value) is some(point) {
      :band(edges.band_of(point))
    } else {
      :missing
    }
    else => panic("a field's value is of the kind that its type gave")
  })
}

fn Grouping.is_key_item<R: Readable>(self, record: R) -> Bool {
  key = @key else return false
  Point.of(record.value_at(key.position)) is some(value) and key.limits.is_key(value)
}

pub fn Grouping.measurement<R: Readable>(self, record: R) -> F64? {
  measure = try @measure
  match record.value_at(measure.position) {
    :exact(units) => F64(units) / measure.unit
    :float(value) => value
    :missing => none
    :category(_) => panic("only a number is measured")
  }
}

// Describes the stratum that has these labels.
pub fn Grouping.describe(self, labels: [Label]) -> Text {
  require labels is [:key_item] or labels.size == @bases.size

  if labels is [:key_item] { return "key items" }
  if labels.is_empty() {
    return if @key is none { "all records" } else { "all other records" }
  }

  List.filled_by(labels.size, at => @bases[at].describe(labels[at])).join(", ")
}

fn Basis.describe(self, label: Label) -> Text {
  match (@cut, label) {
    (_, :missing) => "{@name} is missing"
    (_, :value(text)) => "{@name} = {text}"
    (:exact(bands), :band(band)) => bands.describe(@name, band)
    (:float(bands), :band(band)) => bands.describe(@name, band)
    (:listed(edges), :band(band)) => edges.describe(@name, band)
    (:each_value(_), :band(_)) => panic("only a field that's cut into bands has a band's label")
    (_, :key_item) => panic("a key item has no other labels")
  }
}
