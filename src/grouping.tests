type Usd = Decimal(2)
type Amount = Usd where 0 <= it < 1_000
type Celsius = F64 where -40.0 <= it <= 60.0
type Positive = Int where it >= 1

data Row {
  site: Text? = "pier",
  shop: Positive = 7,
  amount: Amount = 250,
  heat: Celsius? = 21.5,
  raw: F64 = 0.0,
  tags: List<Text> = [],
}

fn stratum(row: Row, by: [By]) -> Text {
  grouping = Grouping<Row>.new(by, none)
  grouping.describe(grouping.labels(row))
}

test "a record's stratum has a label for each chosen field" {
  expect stratum(Row {}, [:value("site"), :value("shop")]) == "site = pier, shop = 7"
  expect stratum(Row {}, [:value("amount")]) == "amount = 250.00"
  expect stratum(Row {}, [:bands("amount", 4)]) == "250.00 <= amount <= 499.99"
  expect stratum(Row { amount: 249.99 }, [:bands("amount", 4)]) == "0.00 <= amount <= 249.99"
  expect stratum(Row {}, [:bands("heat", 5)]) == "20 <= heat < 40"
  expect stratum(Row {}, []) == "all records"
}

test "a missing value has a stratum of its own" {
  expect stratum(Row { heat: none }, [:bands("heat", 5)]) == "heat is missing"
  grouping = Grouping<Row>.new([:value("site")], none)
  site: Text = each("", "none", "missing")
  expect grouping.labels(Row { site: none }) != grouping.labels(Row { site })
}

test "a field that can't serve is refused by name" {
  expect stratum(Row {}, [:value("colour")]) fails :no_such_field("colour")
  expect stratum(Row {}, [:value("tags")]) fails :unsupported("tags")
  expect stratum(Row {}, [:value("heat")]) fails :needs_bands("heat")
  expect stratum(Row {}, [:bands("site", 2)]) fails :not_a_number("site")
  expect stratum(Row {}, [:bands("shop", 2)]) fails :no_range("shop")
  expect stratum(Row {}, [:bands("raw", 2)]) fails :no_range("raw")
  expect Grouping<Row>.new([], "site") fails :not_a_number("site")
  expect Grouping<Row>.new([], "colour") fails :no_such_field("colour")
}

data Sale { region: Text, amount: Int, heat: F64 }

test "a plan with several faults is refused for the first" {
  (by, spread_of, message): (List<By>, Text?, Text) = each(
    (
      [:value("heat"), :value("colour")],
      "region",
      "heat is a float, so it has to be cut into bands",
    ),
    ([:value("colour")], "region", "the record has no field named colour"),
    ([], "region", "region isn't a number"),
    ([], none, "amount has neither a low nor a high limit for key items"),
  )

  _ = Grouping<Sale>.new(by, spread_of, KeyItems { field: "amount" }) catch refused {
    expect "{refused}" == message
    return
  }

  panic("the plan was accepted")
}

test "a refusal's message names the field" {
  name = "colour"
  error: FieldError = each(
    :no_such_field(name),
    :unsupported(name),
    :not_a_number(name),
    :no_range(name),
    :needs_bands(name),
    :no_edges(name),
    :edges_out_of_order(name),
    :no_limits(name),
    :limits_out_of_order(name),
    :not_finite(name, "inf"),
    :too_fine(name, "0.5"),
  )

  expect "{error}".contains(name)
}

test "a measurement is in the field's own units, and needs no range" {
  expect Grouping<Row>.new([], "amount").measurement(Row { amount: 12.5 }) == 12.5
  expect Grouping<Row>.new([], "shop").measurement(Row {}) == 7.0
  expect Grouping<Row>.new([], "heat").measurement(Row {}) == 21.5
  expect Grouping<Row>.new([], "heat").measurement(Row { heat: none }) is none
  expect Grouping<Row>.new([], none).measurement(Row {}) is none
}

type Positive32 = i32 where it >= 0

data Amounts { plain: i32 = 5, unsigned: u32 = 5, optional: i32? = 5, positive: Positive32 = 5 }

test "a 32-bit integer is measured as it is" {
  name = each("plain", "unsigned", "optional", "positive")
  expect Grouping<Amounts>.new([], name).measurement(Amounts {}) == 5.0
}

type Share = F32 where 0.0 <= it <= 1.0
type Volts = F64 where 0.0 <= it <= 1.1

data Gauge { share: Share = 0.7, volts: Volts = 0.3 }

fn band_name(gauge: Gauge, field: Str, count: BandCount) -> Text {
  grouping = Grouping<Gauge>.new([:bands(field, count)], none)
  grouping.describe(grouping.labels(gauge))
}

test "an F32 that's written as an edge is in the band above it" {
  expect band_name(Gauge {}, "share", 10) == "0.7 <= share < 0.8"
}

test "an F64 that's written as an edge is in the band above it" {
  expect band_name(Gauge {}, "volts", 11) == "0.3 <= volts < 0.4"
}

test "each of an F32's edges is the nearest F32, and is named as one" {
  count = each(2..=60)
  for band in 1..count {
    (before, edge) = (F32(band - 1) / F32(count), F32(band) / F32(count))
    below = Share.of(edge.nextafter(0.0)) else panic("it's between 0 and 1")
    share = Share.of(edge) else panic("it's between 0 and 1")
    expect band_name(Gauge { share: below }, "share", count) == "{before} <= share < {edge}"
    expect band_name(Gauge { share }, "share", count).starts_with("{edge} <= share")
  }
}

test "text is grouped exactly as it's written" (generated: Text) {
  site = each(generated, " Pier ")
  expect Grouping<Row>.new([:value("site")], none).labels(Row { site }) == [:value(site)]
}

type Brief = Duration where 0s <= it <= 10s

data Call { length: Duration, brief: Brief, start: Moment }

test "a Duration or a Moment is refused, even with a declared range" {
  name = each("length", "brief", "start")
  expect Grouping<Call>.new([:value(name)], none) fails :unsupported(_)
  expect Grouping<Call>.new([:bands(name, 2)], none) fails :not_a_number(_)
  expect Grouping<Call>.new([], name) fails :not_a_number(_)
}

type Count = Int where 0 <= it <= 999

data Claim {
  id: Int = 0,
  wide: i128 = 0,
  count: Count = 0,
  amount: Usd = 0,
  risk: F32? = none,
  score: F64 = 0.0,
  note: Text = "",
}

fn cut_at(record: Claim, field: Str, edges: [Text]) -> (Label, Text) {
  grouping = Grouping<Claim>.new([:edges(field, edges)], none)
  labels = grouping.labels(record)
  (labels[0], grouping.describe(labels))
}

test "an integer's edge is exact, even where a float would round it" {
  edge = 9_007_199_254_740_993
  expect cut_at(Claim { id: edge }, "id", ["{edge}"]) == (:band(1), "9007199254740993 <= id")
  expect cut_at(Claim { id: edge - 1 }, "id", ["{edge}"]) == (:band(0), "id < 9007199254740993")
}

test "a float's infinities are in the outer bands, and NaN is with the missing values" {
  (risk, band): (F32?, (Label, Text)) = each(
    (0.7, (:band(1), "0.7 <= risk")),
    (F32.infinity(), (:band(1), "0.7 <= risk")),
    (F32(0.7).nextafter(0.0), (:band(0), "risk < 0.7")),
    (-F32.infinity(), (:band(0), "risk < 0.7")),
    (F32.nan(), (:missing, "risk is missing")),
    (none, (:missing, "risk is missing")),
  )

  expect cut_at(Claim { risk }, "risk", ["0.7"]) == band
}

test "an edge may lie outside the field's declared range, or outside its type" {
  expect cut_at(Claim { count: 999 }, "count", ["5000"]) == (:band(0), "count < 5000")
  wide = each(i128.min_value(), i128.max_value())
  expect cut_at(Claim { wide }, "wide", ["-2e50", "-1e50", "1e50"])
    == (:band(2), "-1e50 <= wide < 1e50")
}

test "edges that can't serve are refused, with the field's name and what's wrong" {
  (field, edges, error): (Text, List<Text>, FieldError) = each(
    ("colour", ["1"], :no_such_field("colour")),
    ("note", ["1"], :not_a_number("note")),
    ("amount", [], :no_edges("amount")),
    ("amount", ["500", "100"], :edges_out_of_order("amount")),
    ("amount", ["100", "100"], :edges_out_of_order("amount")),
    ("amount", ["1", "100", "100.00"], :edges_out_of_order("amount")),
    ("risk", ["16777216", "16777217"], :edges_out_of_order("risk")),
    ("score", ["-0", "0"], :edges_out_of_order("score")),
    ("id", ["1", "10.5"], :too_fine("id", "10.5")),
    ("amount", ["0.005"], :too_fine("amount", "0.005")),
    ("amount", ["ten"], :not_finite("amount", "ten")),
    ("score", ["{F64.nan()}"], :not_finite("score", "{F64.nan()}")),
    ("score", ["{F64.infinity()}"], :not_finite("score", "{F64.infinity()}")),
    ("risk", ["1e39"], :not_finite("risk", "1e39")),
  )

  _ = cut_at(Claim {}, field, edges) catch refused {
    expect refused == error
    return
  }

  panic("the plan was accepted")
}

test "a Decimal's band is the number of edges at or below it" (cents: List<Int>, other: Int) {
  edges = Set.of(cents + [0]).keys().sorted().map(units => Usd.units(units))
  for amount in edges + [Usd.units(other)] {
    expect cut_at(Claim { amount }, "amount", edges.map(edge => "{edge}")).0
      == :band(edges.count(edge => edge <= amount))
  }
}

test "a float's band is the number of edges at or below it" (numbers: List<F64>, other: F64) {
  var edges = (numbers + [0.0]).filter(number => number.is_finite()).sorted_by(number => number)
  edges.dedup()
  for score in edges.flat_map(edge => [edge, edge.nextafter(-F64.infinity())]) + [other, -0.0] {
    expect cut_at(Claim { score }, "score", edges.map(edge => "{edge}")).0
      == if score.is_nan() { Label.missing } else { :band(edges.count(edge => edge <= score)) }
  }
}

test "listed edges go beside a plan's other choices" {
  expect stratum(Row {}, [:value("site"), :edges("amount", ["99.5"]), :bands("heat", 5)])
    == "site = pier, 99.50 <= amount, 20 <= heat < 40"
}

test "a field can be chosen twice" {
  grouping = Grouping<Sale>.new([:edges("amount", ["100"]), :value("amount")], none)
  (amount, name) = each((5, "amount < 100, amount = 5"), (100, "100 <= amount, amount = 100"))
  expect grouping.describe(grouping.labels(Sale { region: "a", amount, heat: 0.0 })) == name
}

fn is_key(record: Claim, key_items: KeyItems) -> Bool {
  Grouping<Claim>.new([], none, key_items).labels(record) == [:key_item]
}

test "a record is a key item if it's at or beyond a limit" (a: Int, b: Int, other: Int) {
  if a == b { return }
  (low, high) = (Usd.units(min(a, b)), Usd.units(max(a, b)))
  for amount in [low, low + 0.01, high - 0.01, high, Usd.units(other)] {
    both = KeyItems { field: "amount", low: "{low}", high: "{high}" }
    expect is_key(Claim { amount }, both) == (amount <= low or amount >= high)
    expect is_key(Claim { amount }, KeyItems { ..both, high: none }) == (amount <= low)
    expect is_key(Claim { amount }, KeyItems { ..both, low: none }) == (amount >= high)
  }
}

test "a float's limits are rounded to its type, and a missing value or NaN is never a key item" {
  (risk, expected): (F32?, Bool) = each(
    (0.7, true),
    (0.1, true),
    (F32.infinity(), true),
    (-F32.infinity(), true),
    (F32(0.7).nextafter(0.0), false),
    (F32(0.1).nextafter(1.0), false),
    (F32.nan(), false),
    (none, false),
  )

  expect is_key(Claim { risk }, KeyItems { field: "risk", low: "0.1", high: "0.7" }) == expected
}

test "key items are one stratum, whatever their other fields hold" {
  by: List<By> = [:value("note"), :edges("risk", ["0.5"])]
  grouping = Grouping<Claim>.new(by, none, KeyItems { field: "id", high: "9" })
  labels = grouping.labels(Claim { id: 9, note: each("a", "b"), risk: each(none, 0.1, 0.9) })
  expect labels == [:key_item] and grouping.describe(labels) == "key items"
  expect grouping.describe(grouping.labels(Claim { id: 8, note: "a" }))
    == "note = a, risk is missing"
}

test "limits that can't serve are refused, with the field's name and what's wrong" {
  (key_items, error): (KeyItems, FieldError) = each(
    (KeyItems { field: "colour", high: "1" }, :no_such_field("colour")),
    (KeyItems { field: "note", low: "1" }, :not_a_number("note")),
    (KeyItems { field: "id" }, :no_limits("id")),
    (KeyItems { field: "id", low: "1000", high: "1000" }, :limits_out_of_order("id")),
    (KeyItems { field: "id", low: "1", high: "-1" }, :limits_out_of_order("id")),
    (KeyItems { field: "risk", low: "16777216", high: "16777217" }, :limits_out_of_order("risk")),
    (KeyItems { field: "amount", high: "0.005" }, :too_fine("amount", "0.005")),
    (KeyItems { field: "score", low: "-inf" }, :not_finite("score", "-inf")),
  )

  _ = is_key(Claim {}, key_items) catch refused {
    expect refused == error
    return
  }

  panic("the plan was accepted")
}
