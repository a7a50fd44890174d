// Cuts ranges that are declared in many ways, from outside the package.

import stratify { Plan, Readable, Sampler }

// Describes the strata that equal bands of a field give these records.
fn bands_of<R: Owned + Copy + Readable>(records: [R], field: Str, count: Size) -> List<Text> {
  plan = Plan { by: [:bands(field, count)], spread_of: none, capacity: 20, seed: 1 }
  var sampler = Sampler<R>.new(plan)
  for record in records { sampler.add(record) }
  sampler.strata().map(stratum => "{stratum.name}: {stratum.seen}")
}

test "a refusal says what to write, and mentions edges" {
  message = "{stratify.FieldError.no_range("amount")}"
  expect message.contains(each("`:edges`", "`const limit: Usd = 100`", "not on a refinement"))
}

type Usd = Decimal(2)
type Amount = Usd where 0 <= it <= 1_000_000

const written_limit: Usd = 100
const petty_limit = Usd(100)

data Written { amount: Amount } where 0 <= amount <= written_limit
data Receipt { amount: Amount } where 0 <= amount <= petty_limit

test "a range that ends in a constant is cut, or refused if the constant can't be read" {
  written = List.filled_by(100, at => Written { amount: Usd(at + 1) })
  expect bands_of(written, "amount", 4) == [
    "0.00 <= amount <= 25.00: 25",
    "25.01 <= amount <= 50.00: 25",
    "50.01 <= amount <= 75.00: 25",
    "75.01 <= amount <= 100.00: 25",
  ]

  receipts = List.filled_by(100, at => Receipt { amount: Usd(at + 1) })
  expect bands_of(receipts, "amount", 4) fails :no_range("amount")
}

// The range that's cut for each of these fields, such as "0 to 100", or else "refused".
fn ranges_of<R: Owned + Copy + Readable>(record: R, fields: Str) -> List<(Text, Text)> {
  fields.words().map(field => {
    bands = bands_of([record], field, 1) catch :no_range(_) { return (field, "refused") }
    (field, bands[0].trim_suffix(": 1").replace(" <= {field} <= ", " to ").replace(".00", ""))
  })
}

// Those of the fields that are cut from any other range than this one.
fn miscut<R: Owned + Copy + Readable>(record: R, fields: Str, range: Str) -> List<(Text, Text)> {
  ranges_of(record, fields).filter(((_, cut)) => cut != range and cut != "refused")
}

type Count = Int where 0 <= it <= 1_000
type Heat = F64 where 0.0 <= it <= 1_000.0

data Caps { low: Int, paid: Int }

const half_limit: Usd = 50
const in_units = Usd.units(10_000)
const renamed = written_limit
const doubled = half_limit * 2
const squared = 10.pow(2)
const warm: F64 = 50.0
const hot = warm * 2.0
const caps = Caps { low: 0, paid: 100 }

fn cap_for(paid: Str) -> Int { 20 * paid.size }

// Each field of the next two records can be 0 to 100, inside a wider range, said in a different
// way.
type Petty = Amount where 0 <= it <= petty_limit
type StillPetty = Petty where 0 <= it <= 500
type Tally = distinct Int where 0 <= it <= 1_000, Int(it) <= 100

data OnType {
  a: Petty = 0,
  b: Petty? = 0,
  c: StillPetty = 0,
  d: Tally = Tally(0),
  e: Amount where it <= in_units = 0,
  f: Amount where renamed >= it >= 0 = 0,
  g: Amount where 0 <= it and it <= doubled = 0,
  h: Amount where it < Usd(100) + 0.01 = 0,
  i: Amount where it.units <= 10_000 = 0,
  j: Amount where it <= 100.0000000000000000000000 = 0,
  k: Count where (it) <= (squared) = 0,
  l: Count where (0 <= it <= 10.pow(2)) = 0,
  m: Heat where 0.0 <= it <= hot = 0.0,
  n: Heat where it.is_finite() and it <= warm + warm = 0.0,
  o: u8 where it <= 'd' = 0,
}

data OnRecord {
  paid: Count = 0,
  a: Amount = 0,
  b: Amount = 0,
  c: Amount = 0,
  d: Count = 0,
  e: Count = 0,
  f: Count = 0,
  g: Count = 0,
  h: Count = 0,
  i: Count = 0,
  j: Count = 0,
  k: Heat = 0.0,
  l: Petty = 0,
}
  where 0 <= a <= in_units,
    0 <= @b <= renamed,
    doubled >= @c,
    caps.low <= d <= caps.paid,
    e <= cap_for(paid: "(paid"),
    paid <= f <= 100,
    0 <= g <= 100 and 0 <= h <= squared,
    paid != 7 and (i <= squared and i >= 0),
    j <= 200 >> Int.max_value().sign(),
    0.0 <= k <= hot,
    0 <= l <= 500

data Floors { count: Count = 100, heat: Heat = 100.0 } where count >= squared, hot <= heat
data Fixed { count: Count = 100 } where count == squared

test "however a bound is written, a wider range is never cut in its place" {
  expect miscut(OnType {}, "a b c d e f g h i j k l m n o", "0 to 100") == []
  expect miscut(OnRecord {}, "a b c d e f g h i j k l", "0 to 100") == []
  expect miscut(Floors {}, "count heat", "100 to 1000") == []
  expect miscut(Fixed {}, "count", "count = 100") == []
}

fn is_even(count: Int) -> Bool { count % 2 == 0 }

// None of these conditions sets a fixed bound on a field that's named by a letter.
data Unbounded {
  paid: Count = 0,
  refund: Count? = 0,
  note: Text = "",
  a: Count = 0,
  b: Count = 0,
  c: Count = 0,
  d: Count = 0,
  e: Count = 0,
  f: Count = 0,
  g: Count = 0,
  h: Count = 0,
  i: Count = 0,
  j: Count = 0,
  k: Count = 0,
  l: Count where it != squared and it % 10 < 5 and is_even(it) = 0,
  m: Heat where it.is_finite() and it == it.round() = 0.0,
}
  where a != 7,
    paid <= b,
    0 <= paid <= c,
    d <= @paid + squared,
    e >= min(@paid, 5) and paid <= squared,
    f <= 100 or paid > 0,
    (g > 100) == (paid > 0),
    not 7 == h and h is not 5..=7,
    if paid > 0 and 5 < i and i != 7 { note != "" } else { true },
    refund is some(back) and back <= j,
    note != "x and k <= 5 and y" and k >= note.size

test "a condition that sets no fixed bound doesn't stop a declared range from being cut" {
  for (_, range) in ranges_of(Unbounded {}, "a b c d e f g h i j k l m") {
    expect range == "0 to 1000"
  }
}

data Unlucky { amount: Count } where amount != 7
data PartPaid { amount: Count, paid: Int = 0 } where paid <= amount

test "such a field is cut into the same bands as any other" {
  bands: List<Text> = ["0 <= amount <= 250: 1", "751 <= amount <= 1000: 1"]
  expect bands_of([Unlucky { amount: 5 }, Unlucky { amount: 999 }], "amount", 4) == bands
  expect bands_of([PartPaid { amount: 5 }, PartPaid { amount: 999 }], "amount", 4) == bands
}

data Review { stars: u8 }
data Invoice { amount: Int, paid: Count = 0 } where 0 <= amount <= 1_000_000

type Rated = Review where 1 <= it.stars <= 5
type Small = Invoice where 0 <= it.amount <= 99

test "a range on a refinement of the record can't be read, so its bands are refused" {
  reviews: List<Rated> = List.filled_by(100, at => Review { stars: u8(1 + at % 5) })
  expect bands_of(reviews, "stars", 5) fails :no_range("stars")
  invoices: List<Small> = List.filled_by(100, amount => Invoice { amount })
  expect bands_of(invoices, "amount", 4) fails :no_range("amount")
}

data Ledger {
  count: Count = 0,
  amount: Amount = 0,
  heat: Heat = 0.0,
  level: u8 = 0,
  units: Count = 0,
  paid: Count = 0,
}

// Each of these allows 0 to 100 in every field but `paid`.
type Listed = Ledger
  where 0 <= it.count <= 100, it.amount <= 100, it.heat <= 100.0, it.level <= 100, it.units <= 100

type Joined = Ledger
  where it.count <= squared
    and petty_limit >= it.amount
    and it.heat <= hot
    and Int(it.level) <= 100
    and it.units <= caps.paid

type Twice = Listed where it.paid != 7
type Inner = Ledger where it.count <= 500

type Outer = Inner
  where it.count <= 100,
    it.amount.units <= 10_000,
    it.heat <= warm * 2.0,
    is_small(it.level),
    it.paid <= it.units <= 100

fn is_small(level: u8) -> Bool { level <= 100 }

fn check_ranges<R: Owned + Copy + Readable>(record: R) {
  expect miscut(record, "count amount heat level units", "0 to 100") == []
  expect ranges_of(record, "paid") == [("paid", "0 to 1000")]
}

test "however a record is refined, a wider range is never cut, and other fields still are" {
  check_ranges<Listed>(Ledger {})
  check_ranges<Joined>(Ledger {})
  check_ranges<Twice>(Ledger {})
  check_ranges<Outer>(Ledger {})
}

type Settled = Ledger where it.count != 7, it.paid <= it.units, is_balanced(it)

fn is_balanced(ledger: Ledger) -> Bool { ledger.paid <= ledger.count }

test "a refinement that sets no fixed bound doesn't stop a declared range from being cut" {
  for (_, range) in ranges_of<Settled>(Ledger {}, "count units paid heat") {
    expect range == "0 to 1000"
  }
}

// The name and spread of the one stratum that a field gives these records, by value and at an edge.
fn other_uses<R: Owned + Copy + Readable>(records: [R], field: Str) -> List<(Text, F64)> {
  [stratify.By.value(field), :edges(field, ["3"])].map(by => {
    var sampler = Sampler<R>.new(Plan { by: [by], spread_of: field, capacity: 5, seed: 1 })
    for record in records { sampler.add(record) }
    (sampler.strata()[0].name, sampler.strata()[0].spread)
  })
}

test "a refinement's field can be grouped by value, cut at edges and measured" {
  reviews: List<Rated> = [Review { stars: 3 }, Review { stars: 5 }]
  expect other_uses(reviews, "stars") == [("stars = 3", 0.0), ("3 <= stars", 1.0)]
  invoices: List<Small> = [Invoice { amount: 3 }, Invoice { amount: 5 }]
  expect other_uses(invoices, "amount") == [("amount = 3", 0.0), ("3 <= amount", 1.0)]
}

data Transfer { amount: SafeInt }

test "a plain SafeInt has no range to cut" {
  transfers = [Transfer { amount: 5 }, Transfer { amount: 5_000_000 }]
  expect bands_of(transfers, "amount", 5) fails :no_range("amount")
}

// Each way that a field can hold a number.
data Wide<T: Owned> { plain: T, optional: T?, boxed: Box<T>, frozen: Frozen<T> }

fn is_never_cut<T: Owned + Copy + stratify.FieldType>(value: T) -> Bool {
  wide = Wide { plain: value, optional: value, boxed: Box.of(value), frozen: Frozen.of(value) }
  ranges_of(wide, "plain optional boxed frozen").all(((_, range)) => range == "refused")
}

type SafeFrom = SafeInt where it >= 0
type SafeTo = SafeInt where it <= 999
type SafeMatched = SafeInt where it is 0..=999
type SafeCalled = SafeInt where is_even(it)
type SafeId = distinct SafeInt
type SizeId = distinct Size

test "no band is cut from the limits of a wide type that the prelude declares" {
  expect is_never_cut<SafeInt>(5) and is_never_cut(SafeId(5))
  expect is_never_cut<SafeFrom>(5) and is_never_cut<SafeTo>(5)
  expect is_never_cut<SafeMatched>(5) and is_never_cut<SafeCalled>(4)
  expect is_never_cut<Size>(5) and is_never_cut(SizeId(5)) and is_never_cut<WideInt>(5)
}

data Safe {
  plain: SafeInt = 5,
  optional: SafeInt? = 5,
  from: SafeInt = 5,
  to: SafeInt = 5,
  amount: SafeInt = 5,
  joint: SafeFrom = 5,
  beyond: SafeFrom = 5,
} where from >= 0, to <= 999, 0 <= amount <= 999, joint <= 999, beyond <= 1 << 60

test "a SafeInt is cut between the ends that are declared, and needs none for anything else" {
  expect ranges_of(Safe {}, "joint beyond") == [("joint", "0 to 999"), ("beyond", "0 to {1 << 60}")]
  expect bands_of([Safe {}, Safe { amount: 999 }], "amount", 5)
    == ["0 <= amount <= 199: 1", "800 <= amount <= 999: 1"]

  field = each("plain", "optional", "from", "to")
  expect bands_of([Safe {}], field, 5) fails :no_range(_)
  safes = [Safe {}, Safe { plain: 7, optional: 7, from: 7, to: 7 }]
  expect other_uses(safes, field) == [("{field} = 5", 0.0), ("3 <= {field}", 1.0)]
}
