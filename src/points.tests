fn exact_text(text: Str, places: Size) -> Text {
  edge = exact_edge(text, places) catch misfit { return misfit.name }
  edge.text
}

test exact_text {
  "100", 2                     => "100.00"
  "-.5", 2                     => "-0.50"
  "+007.", 0                   => "7"
  "10.000", 0                  => "10"
  "-0.000", 1                  => "0.0"
  "0e-99", 0                   => "0"
  "1.25E3", 0                  => "1250"
  "1500e-3", 2                 => "1.50"
  "9007199254740993", 0        => "9007199254740993"
  "1e9223372036854775807", 18  => "1e9223372036854775807"
  "10.5", 0                    => "too_fine"
  "0.005", 2                   => "too_fine"
  "1e-9223372036854775808", 18 => "too_fine"
}

test "what isn't a finite number is refused for every kind of field" {
  text = each("", "-", ".", "e3", "1e", "1e1.5", "inf", "NaN", "2,000", " 1", "1.2.3", "-+1", "+-1")
  expect exact_edge(text, 2) fails :not_finite
  expect float_edge(text, each(Precision.all)) fails :not_finite
}

test "an exact field takes the same spellings as a float" (picks: List<u8>) {
  text = picks.first_items(5).map(pick => "{Char("-+.eE019"[Int(pick) % 8])}").join("")
  is_number = text.to_float() is not none or text.replace("9", "0").to_float() is not none
  expect (exact_text(text, 0) != "not_finite") == is_number
}

test "any integer or Decimal is read back exactly" (generated: i128) {
  units = each(generated, i128.min_value(), i128.max_value())
  places = each(0, 2, 18)
  text = decimal_text(units, places)
  expect exact_edge(text, places) == Edge { point: :exact(units), text }
  expect exact_edge("{units}e-{places}", places) == Edge { point: :exact(units), text }
}

test "exact points keep their order, however far out they are" {
  positive = [
    "1",
    "{i128.max_value()}",
    "170141183460469231731687303715884105729",
    "1e39",
    "1{"0".repeat(38)}1",
    "1.5e39",
    "2e39",
    "1e40",
  ]

  rising = positive.reversed().map(text => "-{text}") + ["0"] + positive.map(text => "+{text}")
  (a, b) = (each(0..rising.size), each(0..rising.size))
  expect exact_edge(rising[a], 0).point.is_below(exact_edge(rising[b], 0).point) == (a < b)
}

test "a float is rounded once, to the field's own type" {
  expect float_edge("0.7", :single) == Edge { point: :float(F32(0.7)), text: "0.7" }
  expect float_edge("0.70", :double) == Edge { point: :float(0.7), text: "0.7" }

  // As an F64 this would be halfway between two F32s, and then go down to the even one.
  expect float_edge("16777217.000000000001", :single).text == "16777218"
}

test "a number that's too large for a float's type isn't finite" {
  expect float_edge("1e39", :single) fails :not_finite
  expect float_edge("1e39", :double).point == :float(1e39)
  expect float_edge("-1e309", :double) fails :not_finite
}
