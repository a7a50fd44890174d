const richest: Usd = 90_000_000_000_000_000.01

type Usd = Decimal(2)
type Amount = Usd where 0 <= it < 1_000
type Fortune = Usd where 0 <= it <= richest
type Celsius = F64 where -40.0 <= it <= 60.0
type Positive = Int where it >= 1

data Row {
  site: Text? = "pier",
  shop: Positive = 7,
  amount: Amount = 250,
  fortune: Fortune = richest,
  heat: Celsius? = 21.5,
  raw: F64 = 0.0,
  tags: List<Text> = [],
}

fn stratum(row: Row, by: [By]) -> Text {
  grouping = Grouping<Row>.new(by, none)
  grouping.describe(grouping.labels(row))
}

test "a record's stratum has a label for each chosen field" {
  expect stratum(Row {}, [:value("site"), :value("shop")]) == "site = pier, shop = 7"
  expect stratum(Row {}, [:value("amount")]) == "amount = 250.00"
  expect stratum(Row {}, [:bands("amount", 4)]) == "250.00 <= amount <= 499.99"
  expect stratum(Row { amount: 249.99 }, [:bands("amount", 4)]) == "0.00 <= amount <= 249.99"
  expect stratum(Row {}, [:bands("heat", 5)]) == "20 <= heat < 40"
  expect stratum(Row {}, []) == "all records"
}

test "a missing value has a stratum of its own" {
  expect stratum(Row { heat: none }, [:bands("heat", 5)]) == "heat is missing"
  grouping = Grouping<Row>.new([:value("site")], none)
  site: Text = each("", "none", "missing")
  expect grouping.labels(Row { site: none }) != grouping.labels(Row { site })
}

test "the top of a range that's reported rounded down is still in the last band" {
  expect Grouping<Row>.new([:bands("fortune", 3)], none).labels(Row {}) == [:band(2)]
}

test "a field that can't serve is refused by name" {
  expect stratum(Row {}, [:value("colour")]) fails :no_such_field("colour")
  expect stratum(Row {}, [:value("tags")]) fails :unsupported("tags")
  expect stratum(Row {}, [:value("heat")]) fails :needs_bands("heat")
  expect stratum(Row {}, [:bands("site", 2)]) fails :not_a_number("site")
  expect stratum(Row {}, [:bands("shop", 2)]) fails :no_range("shop")
  expect stratum(Row {}, [:bands("raw", 2)]) fails :no_range("raw")
  expect Grouping<Row>.new([], "site") fails :not_a_number("site")
  expect Grouping<Row>.new([], "colour") fails :no_such_field("colour")
}

test "a refusal's message names the field" {
  name = "colour"
  error: FieldError = each(
    :no_such_field(name),
    :unsupported(name),
    :not_a_number(name),
    :no_range(name),
    :needs_bands(name),
    :no_edges(name),
    :edges_out_of_order(name),
    :no_limits(name),
    :limits_out_of_order(name),
    :not_finite(name, "inf"),
    :too_fine(name, "0.5"),
  )

  expect "{error}".contains(name)
}

test "a measurement is in the field's own units, and needs no range" {
  expect Grouping<Row>.new([], "amount").measurement(Row { amount: 12.5 }) == 12.5
  expect Grouping<Row>.new([], "shop").measurement(Row {}) == 7.0
  expect Grouping<Row>.new([], "heat").measurement(Row {}) == 21.5
  expect Grouping<Row>.new([], "heat").measurement(Row { heat: none }) is none
  expect Grouping<Row>.new([], none).measurement(Row {}) is none
}

type Vast = i128 where 0 <= it <= 18_446_744_073_709_551_617

data Extremes { vast: Vast = 1 << 64 }

test "a bound beyond 2^64 isn't read, but the field can still be grouped by value" {
  expect Grouping<Extremes>.new([:bands("vast", 2)], none) fails :no_range("vast")
  labels = Grouping<Extremes>.new([:value("vast")], none).labels(Extremes {})
  expect labels == [:value("18446744073709551616")]
}

type Share = F32 where 0.0 <= it <= 1.0
type Volts = F64 where 0.0 <= it <= 1.1

data Gauge { share: Share = 0.7, volts: Volts = 0.3 }

fn band_name(gauge: Gauge, field: Str, count: BandCount) -> Text {
  grouping = Grouping<Gauge>.new([:bands(field, count)], none)
  grouping.describe(grouping.labels(gauge))
}

test "an F32 that's written as an edge is in the band above it" {
  expect band_name(Gauge {}, "share", 10) == "0.7 <= share < 0.8"
}

test "an F64 that's written as an edge is in the band above it" {
  expect band_name(Gauge {}, "volts", 11) == "0.3 <= volts < 0.4"
}

test "each of an F32's edges is the nearest F32, and is named as one" {
  count = each(2..=60)
  for band in 1..count {
    (before, edge) = (F32(band - 1) / F32(count), F32(band) / F32(count))
    below = Share.of(edge.nextafter(0.0)) else panic("it's between 0 and 1")
    share = Share.of(edge) else panic("it's between 0 and 1")
    expect band_name(Gauge { share: below }, "share", count) == "{before} <= share < {edge}"
    expect band_name(Gauge { share }, "share", count).starts_with("{edge} <= share")
  }
}

const endless = 1.0 / 0.0

type Wait = F64 where 0.0 <= it <= endless

data Queue { wait: Wait }

test "an infinite range can't be cut" {
  expect Grouping<Queue>.new([:bands("wait", 2)], none) fails :no_range("wait")
}

data Review { stars: u8, age: u8 = 30, words: Size = 0 } where 1 <= stars <= 5 and age >= 18

test "bounds that can't be read aren't silently replaced by the integer type's own" {
  expect Grouping<Review>.new([:bands("stars", 5)], none) fails :no_range("stars")
}

test "a Size isn't a range by itself" {
  expect Grouping<Review>.new([:bands("words", 5)], none) fails :no_range("words")
}

// Each field of the two records below can be 1 to 5 and nothing else, said in a different way.
const most_stars = 5

fn is_rating(stars: Int) -> Bool { 1 <= stars <= most_stars }

type Chained = u8 where 1 <= it <= 5
type Joined = i16 where it > 0 and it <= most_stars
type Listed = u32 where it != 9, it >= 1, it < 6
type Mixed = u8 where 1 <= it <= 5 and it != 9
type Matched = u16 where it is 1..=5
type Called = i32 where is_rating(it)
type Centered = i8 where -100 <= it <= 100 and (it - 3).abs() <= 2
type Negated = Size where not (it < 1 or it > 5)
type LowOnly = u8 where it >= 1, it <= 5 and it != 9
type HighOnly = i8 where it <= 5, it >= 1 and it != 9
type Wrapped = distinct u8 where it == 1 or 2 <= it <= 5
type Counted = Size where 1 <= it <= 5

data ByType {
  chained: Chained = 1,
  joined: Joined = 1,
  listed: Listed = 1,
  mixed: Mixed = 1,
  matched: Matched? = 1,
  called: Called = 1,
  centered: Centered = 1,
  negated: Negated = 1,
  low_only: LowOnly = 1,
  high_only: HighOnly = 1,
  wrapped: Wrapped = Wrapped(1),
  counted: Counted = 1,
}

data ByRecord { a: u8 = 1, b: i32 = 1, c: Size = 1, d: u8? = 1, e: Chained = 1, f: u8 = 1 }
  where 1 <= a <= 5 and 1 <= @b <= 5,
    is_rating(c),
    d is none or (d is some(stars) and is_rating(stars)),
    1 <= f <= 5,
    e <= f or f <= e

// Returns those of the fields that can be cut, having checked that each is cut from 1 to 5.
fn fields_cut<R: Readable>(record: R, names: Str) -> List<Text> {
  var cut = List<Text>()
  for name in names.words() {
    grouping = Grouping<R>.new([:bands(name, 1)], none) catch :no_range(_) { continue }
    expect grouping.describe(grouping.labels(record)) == "1 <= {name} <= 5"
    cut.push(name)
  }

  cut
}

test "however a range is written, it's either cut as it's declared or refused" {
  names = "chained joined listed mixed matched called centered negated low_only high_only wrapped"
  expect fields_cut(ByType {}, "{names} counted") == ["chained", "joined", "listed", "counted"]
  expect fields_cut(ByRecord {}, "a b c d e f") == ["e", "f"]
}

data Shift { hour: u8 = 9, hours: u8 = 8, our: u8 = 0 } where hour != 13 and @hours != 0

test "a condition on other fields leaves an integer type's own range" {
  grouping = Grouping<Shift>.new([:bands("our", 2)], none)
  expect grouping.describe(grouping.labels(Shift {})) == "0 <= our <= 127"
}

type Five = Int where 5 <= it <= 5
type Impossible = Five where it > 5

data Narrow { five: Five = 5, impossible: Impossible? = none }

test "a range of one value is one band, and an empty range can't be cut" {
  grouping = Grouping<Narrow>.new([:bands("five", 3)], none)
  expect grouping.describe(grouping.labels(Narrow {})) == "five = 5"
  expect Grouping<Narrow>.new([:bands("impossible", 3)], none) fails :no_range("impossible")
}

test "text is grouped exactly as it's written" (generated: Text) {
  site = each(generated, " Pier ")
  expect Grouping<Row>.new([:value("site")], none).labels(Row { site }) == [:value(site)]
}

type Mark = Int where 0 <= it <= 100
type MatchedPass = Mark where it is 50..=100
type CalledPass = Mark where is_rating(it / 20)
type PlainPass = Mark where 50 <= it <= 100

data Exam { matched: MatchedPass = 50, called: CalledPass = 50, plain: PlainPass = 50 }

test "a declared range is refused for a pattern's bounds, but cut in spite of a function's" {
  expect Grouping<Exam>.new([:bands("matched", 1)], none) fails :no_range("matched")
  grouping = Grouping<Exam>.new([:bands("called", 1), :bands("plain", 1)], none)
  expect grouping.describe(grouping.labels(Exam {})) == "0 <= called <= 100, 50 <= plain <= 100"
}

type Brief = Duration where 0s <= it <= 10s

data Call { length: Duration, brief: Brief, start: Moment }

test "a Duration or a Moment is refused, even with a declared range" {
  name = each("length", "brief", "start")
  expect Grouping<Call>.new([:value(name)], none) fails :unsupported(_)
  expect Grouping<Call>.new([:bands(name, 2)], none) fails :not_a_number(_)
  expect Grouping<Call>.new([], name) fails :not_a_number(_)
}

type Positive32 = i32 where it >= 0
type Small32 = i32 where 0 <= it <= 999
type SmallUnsigned = u32 where it <= 999

data Amounts {
  plain: i32 = 5,
  unsigned: u32 = 5,
  optional: i32? = 5,
  positive: Positive32 = 5,
  small: Small32 = 5,
  small_unsigned: SmallUnsigned = 5,
  short: u16 = 5,
}

test "a 32-bit integer with no declared range can be chosen by value or measured, but not cut" {
  name = each("plain", "unsigned", "optional", "positive")
  expect Grouping<Amounts>.new([:bands(name, 5)], none) fails :no_range(_)
  grouping = Grouping<Amounts>.new([:value(name)], name)
  expect grouping.labels(Amounts {}) == [:value("5")] and grouping.measurement(Amounts {}) == 5.0
}

test "a 32-bit integer is cut from its declared range, and a 16-bit one from its type's" {
  (amounts, name, band) = each(
    (Amounts {}, "small", "0 <= small <= 199"),
    (Amounts { small: 999 }, "small", "800 <= small <= 999"),
    (Amounts {}, "small_unsigned", "0 <= small_unsigned <= 199"),
    (Amounts { small_unsigned: 999 }, "small_unsigned", "800 <= small_unsigned <= 999"),
    (Amounts {}, "short", "0 <= short <= 13107"),
  )

  grouping = Grouping<Amounts>.new([:bands(name, 5)], none)
  expect grouping.describe(grouping.labels(amounts)) == band
}

// Each way that a field can hold a number.
data Holder<T: Owned> { plain: T, optional: T?, boxed: Box<T>, frozen: Frozen<T> }

// The range that's cut for a type, which has to be the same however the number is held.
fn range_cut<T: Owned + Copy + fields.FieldType>(value: T) -> Text {
  holder = Holder { plain: value, optional: value, boxed: Box.of(value), frozen: Frozen.of(value) }
  ranges = ["plain", "optional", "boxed", "frozen"].map(name => {
    grouping = Grouping<Holder<T>>.new([:bands(name, 1)], none) catch :no_range(_) {
      return "refused"
    }

    grouping.describe(grouping.labels(holder)).replace(name, "it")
  })

  expect ranges.all(range => range == ranges[0])
  ranges[0]
}

type SignedFrom = i32 where it >= 1
type SignedTo = i32 where it <= 9
type SignedBoth = SignedFrom where it <= 9
type SignedBeyond = i32 where -5_000_000_000 <= it <= 5_000_000_000
type SignedWhole = i32 where -2_147_483_648 <= it <= 2_147_483_647
type SignedId = distinct i32
type UnsignedFrom = u32 where it >= 1
type UnsignedTo = u32 where it <= 9
type UnsignedBoth = UnsignedFrom where it <= 9
type UnsignedBeyond = u32 where it <= 5_000_000_000
type UnsignedWhole = u32 where it <= 4_294_967_295
type UnsignedId = distinct u32

test "each end that's cut from a type of 32 bits or more is declared, or is an unsigned type's 0" {
  (range, expected) = each(
    (range_cut<i32>(5), "refused"),
    (range_cut<SignedFrom>(5), "refused"),
    (range_cut<SignedTo>(5), "refused"),
    (range_cut<SignedBoth>(5), "1 <= it <= 9"),
    (range_cut<SignedBeyond>(5), "-5000000000 <= it <= 5000000000"),
    (range_cut<SignedWhole>(5), "-2147483648 <= it <= 2147483647"),
    (range_cut(SignedId(5)), "refused"),
    (range_cut<u32>(5), "refused"),
    (range_cut<UnsignedFrom>(5), "refused"),
    (range_cut<UnsignedTo>(5), "0 <= it <= 9"),
    (range_cut<UnsignedBoth>(5), "1 <= it <= 9"),
    (range_cut<UnsignedBeyond>(5), "0 <= it <= 5000000000"),
    (range_cut<UnsignedWhole>(5), "0 <= it <= 4294967295"),
    (range_cut(UnsignedId(5)), "refused"),
    (range_cut<F32>(5.0), "refused"),
    (range_cut<Int>(5), "refused"),
    (range_cut<u64>(5), "refused"),
    (range_cut<i128>(5), "refused"),
  )

  expect range == expected
}

test "a type of 8 or 16 bits is a range by itself" {
  expect range_cut<u8>(5) == "0 <= it <= 255" and range_cut<i8>(5) == "-128 <= it <= 127"
  expect range_cut<u16>(5) == "0 <= it <= 65535" and range_cut<i16>(5) == "-32768 <= it <= 32767"
}

data Ends { a: i32 = 1, b: i32 = 1, c: SignedFrom = 1, d: u32 = 1, e: UnsignedFrom = 1 }
  where a >= 1, b <= 5, c <= 5, d >= 1, e <= 5

test "a record's own condition has to leave no end of a 32-bit field undeclared" {
  expect fields_cut(Ends {}, "a b c d e") == ["c", "e"]
}

type Count = Int where 0 <= it <= 999

data Claim {
  id: Int = 0,
  wide: i128 = 0,
  count: Count = 0,
  amount: Usd = 0,
  risk: F32? = none,
  score: F64 = 0.0,
  note: Text = "",
}

fn cut_at(record: Claim, field: Str, edges: [Text]) -> (Label, Text) {
  grouping = Grouping<Claim>.new([:edges(field, edges)], none)
  labels = grouping.labels(record)
  (labels[0], grouping.describe(labels))
}

test "an integer's edge is exact, even where a float would round it" {
  edge = 9_007_199_254_740_993
  expect cut_at(Claim { id: edge }, "id", ["{edge}"]) == (:band(1), "9007199254740993 <= id")
  expect cut_at(Claim { id: edge - 1 }, "id", ["{edge}"]) == (:band(0), "id < 9007199254740993")
}

test "a float's infinities are in the outer bands, and NaN is with the missing values" {
  (risk, band): (F32?, (Label, Text)) = each(
    (0.7, (:band(1), "0.7 <= risk")),
    (F32.infinity(), (:band(1), "0.7 <= risk")),
    (F32(0.7).nextafter(0.0), (:band(0), "risk < 0.7")),
    (-F32.infinity(), (:band(0), "risk < 0.7")),
    (F32.nan(), (:missing, "risk is missing")),
    (none, (:missing, "risk is missing")),
  )

  expect cut_at(Claim { risk }, "risk", ["0.7"]) == band
}

test "an edge may lie outside the field's declared range, or outside its type" {
  expect cut_at(Claim { count: 999 }, "count", ["5000"]) == (:band(0), "count < 5000")
  wide = each(i128.min_value(), i128.max_value())
  expect cut_at(Claim { wide }, "wide", ["-2e50", "-1e50", "1e50"])
    == (:band(2), "-1e50 <= wide < 1e50")
}

test "edges that can't serve are refused, with the field's name and what's wrong" {
  (field, edges, error): (Text, List<Text>, FieldError) = each(
    ("colour", ["1"], :no_such_field("colour")),
    ("note", ["1"], :not_a_number("note")),
    ("amount", [], :no_edges("amount")),
    ("amount", ["500", "100"], :edges_out_of_order("amount")),
    ("amount", ["100", "100"], :edges_out_of_order("amount")),
    ("amount", ["1", "100", "100.00"], :edges_out_of_order("amount")),
    ("risk", ["16777216", "16777217"], :edges_out_of_order("risk")),
    ("score", ["-0", "0"], :edges_out_of_order("score")),
    ("id", ["1", "10.5"], :too_fine("id", "10.5")),
    ("amount", ["0.005"], :too_fine("amount", "0.005")),
    ("amount", ["ten"], :not_finite("amount", "ten")),
    ("score", ["{F64.nan()}"], :not_finite("score", "{F64.nan()}")),
    ("score", ["{F64.infinity()}"], :not_finite("score", "{F64.infinity()}")),
    ("risk", ["1e39"], :not_finite("risk", "1e39")),
  )

  _ = cut_at(Claim {}, field, edges) catch refused {
    expect refused == error
    return
  }

  panic("the plan was accepted")
}

test "a Decimal's band is the number of edges at or below it" (cents: List<Int>, other: Int) {
  edges = Set.of(cents + [0]).keys().sorted().map(units => Usd.units(units))
  for amount in edges + [Usd.units(other)] {
    expect cut_at(Claim { amount }, "amount", edges.map(edge => "{edge}")).0
      == :band(edges.count(edge => edge <= amount))
  }
}

test "a float's band is the number of edges at or below it" (numbers: List<F64>, other: F64) {
  var edges = (numbers + [0.0]).filter(number => number.is_finite()).sorted_by(number => number)
  edges.dedup()
  for score in edges.flat_map(edge => [edge, edge.nextafter(-F64.infinity())]) + [other, -0.0] {
    expect cut_at(Claim { score }, "score", edges.map(edge => "{edge}")).0
      == if score.is_nan() { Label.missing } else { :band(edges.count(edge => edge <= score)) }
  }
}

test "listed edges go beside a plan's other choices" {
  expect stratum(Row {}, [:value("site"), :edges("amount", ["99.5"]), :bands("heat", 5)])
    == "site = pier, 99.50 <= amount, 20 <= heat < 40"
}

fn is_key(record: Claim, key_items: KeyItems) -> Bool {
  Grouping<Claim>.new([], none, key_items).labels(record) == [:key_item]
}

test "a record is a key item if it's at or beyond a limit" (a: Int, b: Int, other: Int) {
  if a == b { return }
  (low, high) = (Usd.units(min(a, b)), Usd.units(max(a, b)))
  for amount in [low, low + 0.01, high - 0.01, high, Usd.units(other)] {
    both = KeyItems { field: "amount", low: "{low}", high: "{high}" }
    expect is_key(Claim { amount }, both) == (amount <= low or amount >= high)
    expect is_key(Claim { amount }, KeyItems { ..both, high: none }) == (amount <= low)
    expect is_key(Claim { amount }, KeyItems { ..both, low: none }) == (amount >= high)
  }
}

test "a float's limits are rounded to its type, and a missing value or NaN is never a key item" {
  (risk, expected): (F32?, Bool) = each(
    (0.7, true),
    (0.1, true),
    (F32.infinity(), true),
    (-F32.infinity(), true),
    (F32(0.7).nextafter(0.0), false),
    (F32(0.1).nextafter(1.0), false),
    (F32.nan(), false),
    (none, false),
  )

  expect is_key(Claim { risk }, KeyItems { field: "risk", low: "0.1", high: "0.7" }) == expected
}

test "key items are one stratum, whatever their other fields hold" {
  by: List<By> = [:value("note"), :edges("risk", ["0.5"])]
  grouping = Grouping<Claim>.new(by, none, KeyItems { field: "id", high: "9" })
  labels = grouping.labels(Claim { id: 9, note: each("a", "b"), risk: each(none, 0.1, 0.9) })
  expect labels == [:key_item] and grouping.describe(labels) == "key items"
  expect grouping.describe(grouping.labels(Claim { id: 8, note: "a" }))
    == "note = a, risk is missing"
}

test "limits that can't serve are refused, with the field's name and what's wrong" {
  (key_items, error): (KeyItems, FieldError) = each(
    (KeyItems { field: "colour", high: "1" }, :no_such_field("colour")),
    (KeyItems { field: "note", low: "1" }, :not_a_number("note")),
    (KeyItems { field: "id" }, :no_limits("id")),
    (KeyItems { field: "id", low: "1000", high: "1000" }, :limits_out_of_order("id")),
    (KeyItems { field: "id", low: "1", high: "-1" }, :limits_out_of_order("id")),
    (KeyItems { field: "risk", low: "16777216", high: "16777217" }, :limits_out_of_order("risk")),
    (KeyItems { field: "amount", high: "0.005" }, :too_fine("amount", "0.005")),
    (KeyItems { field: "score", low: "-inf" }, :not_finite("score", "-inf")),
  )

  _ = is_key(Claim {}, key_items) catch refused {
    expect refused == error
    return
  }

  panic("the plan was accepted")
}
