type Usd = Decimal(2)
type Price = Usd where 0.01 <= it < 1_000.5
type Percent = Int where 0 <= it, it <= 0x64, it % 2 == 0
type Passing = Percent where it > 49
type Day = distinct u8 where 1 <= it <= 31
type Code = distinct Text
type Title = Text where 1 <= it.size <= 9
type Payment = cash | card(List<u8>)

data Numbers {
  price: Price = 12.5,
  passing: Passing? = none,
  day: Day = Day(3),
  level: i8 = -2,
  count: Int = 0,
  ratio: F32 = 0.5,
}

data Others {
  code: Code = Code("x1"),
  title: Title = "hi",
  payment: Payment = :card([4]),
  is_paid: Bool = true,
  grade: Char = 'B',
  due: Date? = Date.of(2027, 1, 7),
  tags: List<Text> = [],
  numbers: Numbers = Numbers {},
}

fn find_field<R: Readable>(name: Str) -> Field? { R.find_field(name) }

test "a plain Int or float has no ends" {
  expect find_field<Numbers>("count")?.kind == integers(none, none)
  expect find_field<Numbers>("ratio")?.kind == floats(:single)
}

fn value_of<R: Readable>(record: R, name: Str) -> Value? {
  field = try find_field<R>(name)
  if field.kind is :unsupported { none } else { record.value_at(field.position) }
}

test "a number is read through whatever wraps it" {
  expect value_of(Numbers {}, "price") == :exact(1250)
  expect value_of(Numbers {}, "day") == :exact(3)
  expect value_of(Numbers {}, "level") == :exact(-2)
  expect value_of(Numbers {}, "ratio") == :float(0.5)
  expect value_of(Numbers {}, "passing") == :missing
  expect value_of(Numbers { passing: 52 }, "passing") == :exact(52)
}

test "text, cases, Bools, Chars and dates are categories" {
  (name, text) = each(
    ("code", "x1"),
    ("title", "hi"),
    ("payment", "card"),
    ("is_paid", "true"),
    ("grade", "B"),
    ("due", "2027-01-07"),
  )

  expect find_field<Others>(name)?.kind == :category
  expect value_of(Others {}, name) == :category(text)
}

test "a record may have other fields, which can't be chosen" {
  expect find_field<Others>(each("tags", "numbers"))?.kind == :unsupported
  expect find_field<Others>("colour") is none
}

type Widths { a: u16 = 1, b: u32 = 2, c: i16 = -3, d: i32 = -4, e: u64 = 5, f: i128 = -6 }

Widths is Readable { may read }

test "an integer type of up to 16 bits is its own range" {
  (name, value, kind) = each(
    ("a", 1, integers(0, 65_535)),
    ("b", 2, integers(0, none)),
    ("c", -3, integers(-32_768, 32_767)),
    ("d", -4, integers(none, none)),
    ("e", 5, integers(0, none)),
    ("f", -6, integers(none, none)),
  )

  expect find_field<Widths>(name)?.kind == kind
  expect value_of(Widths {}, name) == :exact(value)
}
