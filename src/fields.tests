const hottest = 60.5
const richest: Usd = 90_000_000_000_000_000.01
const hundred = 100

type Usd = Decimal(2)
type Price = Usd where 0.01 <= it < 1_000.5
type Fortune = Usd where -1e3 <= it <= 90_000_000_000_000_000.01
type Named = Usd where 0 <= it <= richest
type Inside = Usd where 0 < it < hundred
type Share = F64 where 0 < it < hundred
type Percent = Int where 0 <= it, it <= 0x64, it % 2 == 0
type Passing = Percent where it > 49
type Day = distinct u8 where 1 <= it <= 31
type Huge = u64 where it <= 18_000_000_000_000_000_000
type Celsius = F64 where -4e1 <= it <= hottest
type Code = distinct Text
type Title = Text where 1 <= it.size <= 9
type Payment = cash | card(List<u8>)

data Numbers {
  price: Price = 12.5,
  fortune: Fortune = 0,
  named: Named = 0,
  inside: Inside = 1,
  share: Share = 1.0,
  passing: Passing? = none,
  day: Day = Day(3),
  huge: Huge = 0,
  level: i8 = -2,
  count: Int = 0,
  floor: Percent = 10,
  heat: Celsius = 1.5,
  mild: Celsius = 1.5,
  ratio: F32 = 0.5,
} where 5 <= floor <= 200, -40.0 < mild < 70.0

data Others {
  code: Code = Code("x1"),
  title: Title = "hi",
  payment: Payment = :card([4]),
  is_paid: Bool = true,
  grade: Char = 'B',
  due: Date? = Date.of(2027, 1, 7),
  tags: List<Text> = [],
  numbers: Numbers = Numbers {},
}

fn find_field<R: Readable>(name: Str) -> Field? { R.find_field(name) }

fn exact_range(name: Str) -> Text {
  some(:exact(range)) = find_field<Numbers>(name)?.kind else return "not exact"
  "{range.low.map(end => "{end}") else ""}..{range.high.map(end => "{end}") else ""}"
}

test exact_range {
  "price"   => "1..100049"
  "fortune" => "-100000..9000000000000000001"
  "named"   => "0..9000000000000000000"  // A named constant comes rounded to a float.
  "inside"  => "1..9999"
  "passing" => "50..100"
  "day"     => "1..31"
  "huge"    => "0..18000000000000000000"
  "level"   => "-128..127"
  "count"   => ".."
  "floor"   => "5..100"
}

test "a float's range has the tighter end on each side" {
  top = FloatEnd { value: 60.5, is_open: false }
  for (name, is_open) in [("heat", false), ("mild", true)] {
    low = FloatEnd { value: -40.0, is_open }
    expect find_field<Numbers>(name)?.kind == Kind.float(FloatRange { low, high: top })
  }

  (above, below) =
    (FloatEnd { value: 0.0, is_open: true }, FloatEnd { value: 100.0, is_open: true })
  expect find_field<Numbers>("share")?.kind == Kind.float(FloatRange { low: above, high: below })
  expect find_field<Numbers>("ratio")?.kind == Kind.float(FloatRange { precision: :single })
}

fn value_of<R: Readable>(record: R, name: Str) -> Value? {
  field = try find_field<R>(name)
  if field.kind is :unsupported { none } else { record.value_at(field.position) }
}

test "a number is read through whatever wraps it" {
  expect value_of(Numbers {}, "price") == :exact(1250)
  expect value_of(Numbers {}, "day") == :exact(3)
  expect value_of(Numbers {}, "level") == :exact(-2)
  expect value_of(Numbers {}, "ratio") == :float(0.5)
  expect value_of(Numbers {}, "passing") == :missing
  expect value_of(Numbers { passing: 52 }, "passing") == :exact(52)
}

test "text, cases, Bools, Chars and dates are categories" {
  (name, text) = each(
    ("code", "x1"),
    ("title", "hi"),
    ("payment", "card"),
    ("is_paid", "true"),
    ("grade", "B"),
    ("due", "2027-01-07"),
  )

  expect find_field<Others>(name)?.kind == :category
  expect value_of(Others {}, name) == :category(text)
}

test "a record may have other fields, which can't be chosen" {
  expect find_field<Others>(each("tags", "numbers"))?.kind == :unsupported
  expect find_field<Others>("colour") is none
}

type Widths { a: u16 = 1, b: u32 = 2, c: i16 = -3, d: i32 = -4, e: u64 = 5, f: i128 = -6 }

Widths is Readable { may read }

test "an integer type of up to 16 bits is its own range" {
  (name, value, kind) = each(
    ("a", 1, integers(0, 65_535)),
    ("b", 2, integers(0, none)),
    ("c", -3, integers(-32_768, 32_767)),
    ("d", -4, integers(none, none)),
    ("e", 5, integers(0, none)),
    ("f", -6, integers(none, none)),
  )

  expect find_field<Widths>(name)?.kind == kind
  expect value_of(Widths {}, name) == :exact(value)
}

type Scaled = Usd where 1500e-3 <= it <= 2.5e1
type Warm = F64 where 0.0 < it < 30.0

data Loose { scaled: Scaled, passing: Passing, warm: Warm }
  where 10 <= passing <= 900, 0.0 <= warm <= 30.0

test "an end may have an exponent either way" {
  expect find_field<Loose>("scaled")?.kind
    == Kind.exact(ExactRange { low: 150, high: 2500, places: 2 })
}

test "a looser condition on the record doesn't widen a field's range" {
  expect find_field<Loose>("passing")?.kind == Kind.exact(ExactRange { low: 50, high: 100 })
  (low, high) = (FloatEnd { value: 0.0, is_open: true }, FloatEnd { value: 30.0, is_open: true })
  expect find_field<Loose>("warm")?.kind == Kind.float(FloatRange { low, high })
}
