// Cuts ranges that are declared in many ways, from outside the package. The test of a new form of
// range goes here, under the heading that says what becomes of it.

import stratify { Plan, Readable, Sampler }

// Describes the strata that equal bands of a field give these records.
fn bands_of<R: Owned + Copy + Readable>(records: [R], field: Str, count: Size) -> List<Text> {
  plan = Plan { by: [:bands(field, count)], spread_of: none, capacity: 20, seed: 1 }
  var sampler = Sampler<R>.new(plan)
  for record in records { sampler.add(record) }
  sampler.strata().map(stratum => "{stratum.name}: {stratum.seen}")
}

// The range that's cut for a field, such as "0 to 100" or "0 < it < 1", or else "refused".
fn range_of<R: Owned + Copy + Readable>(record: R, field: Str) -> Text {
  bands = bands_of([record], field, 1) catch :no_range(name) {
    expect name == field
    return "refused"
  }

  bands[0].trim_suffix(": 1")
    .replace(" {field} ", " it ")
    .replace("<= it <=", "to")
    .replace(".00", "")
}

// Returns those of the fields that aren't refused, having checked that each is cut from `range`.
fn fields_cut<R: Owned + Copy + Readable>(record: R, fields: Str, range: Str) -> Text {
  cut = fields.words().filter(field => range_of(record, field) != "refused")
  for field in cut { expect range_of(record, field) == range }
  cut.join(" ")
}

// Each way that a field can hold a number.
data Holder<T: Owned> { plain: T, optional: T?, boxed: Box<T>, frozen: Frozen<T> }

// The range that's cut for a type, which has to be the same however the number is held.
fn range_of_type<T: Owned + Copy + stratify.FieldType>(value: T) -> Text {
  holder = Holder { plain: value, optional: value, boxed: Box.of(value), frozen: Frozen.of(value) }
  ranges = ["plain", "optional", "boxed", "frozen"].map(field => range_of(holder, field))
  expect ranges.all(range => range == ranges[0])
  ranges[0]
}

// The name and spread of the one stratum that a field gives these records, by value and at an edge.
fn other_uses<R: Owned + Copy + Readable>(records: [R], field: Str) -> List<(Text, F64)> {
  [stratify.By.value(field), :edges(field, ["3"])].map(by => {
    var sampler = Sampler<R>.new(Plan { by: [by], spread_of: field, capacity: 5, seed: 1 })
    for record in records { sampler.add(record) }
    (sampler.strata()[0].name, sampler.strata()[0].spread)
  })
}

type Usd = Decimal(2)
type Amount = Usd where 0 <= it <= 1_000_000
type Count = Int where 0 <= it <= 1_000
type Heat = F64 where 0.0 <= it <= 1_000.0

// ---- Ranges that are read ----

const richest: Usd = 90_000_000_000_000_000.01
const hottest = 60.5
const hundred = 100

type Price = Usd where 0.01 <= it < 1_000.5
type Fortune = Usd where -1e3 <= it <= 90_000_000_000_000_000.01
type Named = Usd where 0 <= it <= richest
type Inside = Usd where 0 < it < hundred
type Scaled = Usd where 1500e-3 <= it <= 2.5e1
type Percent = Int where 0 <= it, it <= 0x64, it % 2 == 0
type Passing = Percent where it > 49
type Day = distinct u8 where 1 <= it <= 31
type Huge = u64 where it <= 18_000_000_000_000_000_000
type Share = F64 where 0 < it < hundred
type Celsius = F64 where -4e1 <= it <= hottest

test "a type's range is read however its ends are written" {
  (range, expected) = each(
    (range_of_type<Price>(12.5), "0.01 to 1000.49"),
    (range_of_type<Fortune>(0), "-1000 to 90000000000000000.01"),
    (range_of_type<Named>(0), "0 to 90000000000000000"),  // A named constant is rounded to a float.
    (range_of_type<Inside>(1), "0.01 to 99.99"),
    (range_of_type<Passing>(50), "50 to 100"),
    (range_of_type(Day(3)), "1 to 31"),
    (range_of_type<Huge>(0), "0 to 18000000000000000000"),
    (range_of_type<Share>(1.0), "0 < it < 100"),
    (range_of_type<Celsius>(1.5), "-40 to 60.5"),
  )

  expect range == expected
}

test "an end may have an exponent either way" { expect range_of_type<Scaled>(2) == "1.50 to 25" }

type Warm = F64 where 0.0 < it < 30.0

data Tighter { floor: Percent = 10, heat: Celsius = 1.5, mild: Celsius = 1.5 }
  where 5 <= floor <= 200, -40.0 < mild < 70.0

data Loose { passing: Passing = 50, heat: Warm = 1.0 }
  where 10 <= passing <= 900, 0.0 <= heat <= 30.0

test "a range has the tighter end on each side" {
  expect range_of(Tighter {}, "floor") == "5 to 100"
  expect range_of(Tighter {}, "heat") == "-40 to 60.5"
  expect range_of(Tighter {}, "mild") == "-40 < it <= 60.5"
}

test "a looser condition on the record doesn't widen a field's range" {
  expect range_of(Loose {}, "passing") == "50 to 100"
  expect range_of(Loose {}, "heat") == "0 < it < 30"
}

data Estate { fortune: Named }

test "the top of a range that's reported rounded down is still in the last band" {
  expect bands_of([Estate { fortune: richest }], "fortune", 3)
    == ["60000000000000000.01 <= fortune <= 90000000000000000.00: 1"]
}

type Five = Int where 5 <= it <= 5
type Impossible = Five where it > 5

data Narrow { five: Five = 5, impossible: Impossible? = none }

test "a range of one value is one band, and an empty range can't be cut" {
  expect bands_of([Narrow {}], "five", 3) == ["five = 5: 1"]
  expect bands_of([Narrow {}], "impossible", 3) fails :no_range("impossible")
}

// ---- Bounds that can't be read, and are refused ----

test "a refusal says what to write, and mentions edges" {
  message = "{stratify.FieldError.no_range("amount")}"
  expect message.contains(each("`:edges`", "`const limit: Usd = 100`", "not on a refinement"))
}

const written_limit: Usd = 100
const petty_limit = Usd(100)

data Written { amount: Amount } where 0 <= amount <= written_limit
data Receipt { amount: Amount } where 0 <= amount <= petty_limit

test "a range that ends in a constant is cut, or refused if the constant can't be read" {
  written = List.filled_by(100, at => Written { amount: Usd(at + 1) })
  expect bands_of(written, "amount", 4) == [
    "0.00 <= amount <= 25.00: 25",
    "25.01 <= amount <= 50.00: 25",
    "50.01 <= amount <= 75.00: 25",
    "75.01 <= amount <= 100.00: 25",
  ]

  receipts = List.filled_by(100, at => Receipt { amount: Usd(at + 1) })
  expect bands_of(receipts, "amount", 4) fails :no_range("amount")
}

data Caps { low: Int, paid: Int }

const half_limit: Usd = 50
const in_units = Usd.units(10_000)
const renamed = written_limit
const doubled = half_limit * 2
const squared = 10.pow(2)
const warm: F64 = 50.0
const hot = warm * 2.0
const caps = Caps { low: 0, paid: 100 }

fn cap_for(paid: Str) -> Int { 20 * paid.size }

// Each field of the next two records can be 0 to 100, inside a wider range, said in a different
// way.
type Petty = Amount where 0 <= it <= petty_limit
type StillPetty = Petty where 0 <= it <= 500
type Tally = distinct Int where 0 <= it <= 1_000, Int(it) <= 100

data OnType {
  a: Petty = 0,
  b: Petty? = 0,
  c: StillPetty = 0,
  d: Tally = Tally(0),
  e: Amount where it <= in_units = 0,
  f: Amount where renamed >= it >= 0 = 0,
  g: Amount where 0 <= it and it <= doubled = 0,
  h: Amount where it < Usd(100) + 0.01 = 0,
  i: Amount where it.units <= 10_000 = 0,
  j: Amount where it <= 100.0000000000000000000000 = 0,
  k: Count where (it) <= (squared) = 0,
  l: Count where (0 <= it <= 10.pow(2)) = 0,
  m: Heat where 0.0 <= it <= hot = 0.0,
  n: Heat where it.is_finite() and it <= warm + warm = 0.0,
  o: u8 where it <= 'd' = 0,
}

data OnRecord {
  paid: Count = 0,
  a: Amount = 0,
  b: Amount = 0,
  c: Amount = 0,
  d: Count = 0,
  e: Count = 0,
  f: Count = 0,
  g: Count = 0,
  h: Count = 0,
  i: Count = 0,
  j: Count = 0,
  k: Heat = 0.0,
  l: Petty = 0,
}
  where 0 <= a <= in_units,
    0 <= @b <= renamed,
    doubled >= @c,
    caps.low <= d <= caps.paid,
    e <= cap_for(paid: "(paid"),
    paid <= f <= 100,
    0 <= g <= 100 and 0 <= h <= squared,
    paid != 7 and (i <= squared and i >= 0),
    j <= 200 >> Int.max_value().sign(),
    0.0 <= k <= hot,
    0 <= l <= 500

data Floors { count: Count = 100, heat: Heat = 100.0 } where count >= squared, hot <= heat
data Fixed { count: Count = 100 } where count == squared

test "however a bound is written, a wider range is never cut in its place" {
  expect fields_cut(OnType {}, "a b c d e f g h i j k l m n o", "0 to 100") == ""
  expect fields_cut(OnRecord {}, "a b c d e f g h i j k l", "0 to 100") == ""
  expect fields_cut(Floors {}, "count heat", "100 to 1000") == ""
  expect fields_cut(Fixed {}, "count", "count = 100") == ""
}

data InUnits { amount: Amount = 0 } where 0 <= amount <= in_units
data Renamed { amount: Amount = 0 } where 0 <= amount <= renamed
data Doubled { amount: Amount = 0 } where 0 <= amount <= doubled
data Squared { amount: Count = 0 } where 0 <= amount <= squared
data Heated { amount: Heat = 0.0 } where 0.0 <= amount <= hot

test "a constant that's worked out can't be read" {
  expect bands_of([InUnits {}], "amount", 4) fails :no_range("amount")
  expect bands_of([Renamed {}], "amount", 4) fails :no_range("amount")
  expect bands_of([Doubled {}], "amount", 4) fails :no_range("amount")
  expect bands_of([Squared {}], "amount", 4) fails :no_range("amount")
  expect bands_of([Heated {}], "amount", 4) fails :no_range("amount")
}

data InChain { paid: Count = 5, amount: Count = 999 } where 0 <= paid <= amount
data Apart { paid: Count = 5, amount: Count = 999 } where 0 <= paid, paid <= amount

test "a bound that's chained to another field is only read once it has its own condition" {
  expect bands_of([InChain {}], "paid", 4) fails :no_range("paid")
  expect bands_of([InChain {}], "amount", 4) == ["751 <= amount <= 1000: 1"]
  expect bands_of([Apart {}], "paid", 4) == ["0 <= paid <= 250: 1"]
  expect bands_of([Apart {}], "amount", 4) == ["751 <= amount <= 1000: 1"]
}

data Vote { stars: u8, age: u8 = 30, words: Size = 0 } where 1 <= stars <= 5 and age >= 18

test "bounds that can't be read aren't silently replaced by the integer type's own" {
  expect bands_of([Vote { stars: 1 }], "stars", 5) fails :no_range("stars")
}

// Each field of the two records below can be 1 to 5 and nothing else, said in a different way.
const most_stars = 5

fn is_rating(stars: Int) -> Bool { 1 <= stars <= most_stars }

type Chained = u8 where 1 <= it <= 5
type Joined = i16 where it > 0 and it <= most_stars
type Listed = u32 where it != 9, it >= 1, it < 6
type Mixed = u8 where 1 <= it <= 5 and it != 9
type Matched = u16 where it is 1..=5
type Called = i32 where is_rating(it)
type Centered = i8 where -100 <= it <= 100 and (it - 3).abs() <= 2
type Negated = Size where not (it < 1 or it > 5)
type LowOnly = u8 where it >= 1, it <= 5 and it != 9
type HighOnly = i8 where it <= 5, it >= 1 and it != 9
type Wrapped = distinct u8 where it == 1 or 2 <= it <= 5
type Counted = Size where 1 <= it <= 5

data ByType {
  chained: Chained = 1,
  joined: Joined = 1,
  listed: Listed = 1,
  mixed: Mixed = 1,
  matched: Matched? = 1,
  called: Called = 1,
  centered: Centered = 1,
  negated: Negated = 1,
  low_only: LowOnly = 1,
  high_only: HighOnly = 1,
  wrapped: Wrapped = Wrapped(1),
  counted: Counted = 1,
}

data ByRecord { a: u8 = 1, b: i32 = 1, c: Size = 1, d: u8? = 1, e: Chained = 1, f: u8 = 1 }
  where 1 <= a <= 5 and 1 <= @b <= 5,
    is_rating(c),
    d is none or (d is some(stars) and is_rating(stars)),
    1 <= f <= 5,
    e <= f or f <= e

test "however a range is written, it's either cut as it's declared or refused" {
  names = "chained joined listed mixed matched called centered negated low_only high_only wrapped"
  expect fields_cut(ByType {}, "{names} counted", "1 to 5") == "chained joined listed counted"
  expect fields_cut(ByRecord {}, "a b c d e f", "1 to 5") == "e f"
}

type Vast = i128 where 0 <= it <= 18_446_744_073_709_551_617

data Extremes { vast: Vast = 1 << 64 }

test "a bound beyond 2^64 isn't read, but the field can still be grouped by value" {
  expect bands_of([Extremes {}], "vast", 2) fails :no_range("vast")
  expect other_uses([Extremes {}], "vast")[0] == ("vast = 18446744073709551616", 0.0)
}

const endless = 1.0 / 0.0

type Wait = F64 where 0.0 <= it <= endless

test "an infinite range can't be cut" { expect range_of_type<Wait>(1.0) == "refused" }

// ---- Conditions that are passed over ----

fn is_even(count: Int) -> Bool { count % 2 == 0 }

// None of these conditions sets a fixed bound on a field that's named by a letter.
data Unbounded {
  paid: Count = 0,
  refund: Count? = 0,
  note: Text = "",
  a: Count = 0,
  b: Count = 0,
  c: Count = 0,
  d: Count = 0,
  e: Count = 0,
  f: Count = 0,
  g: Count = 0,
  h: Count = 0,
  i: Count = 0,
  j: Count = 0,
  k: Count = 0,
  l: Count where it != squared and it % 10 < 5 and is_even(it) = 0,
  m: Heat where it.is_finite() and it == it.round() = 0.0,
}
  where a != 7,
    paid <= b,
    0 <= paid <= c,
    d <= @paid + squared,
    e >= min(@paid, 5) and paid <= squared,
    f <= 100 or paid > 0,
    (g > 100) == (paid > 0),
    not 7 == h and h is not 5..=7,
    if paid > 0 and 5 < i and i != 7 { note != "" } else { true },
    refund is some(back) and back <= j,
    note != "x and k <= 5 and y" and k >= note.size

test "a condition that sets no fixed bound doesn't stop a declared range from being cut" {
  fields = "a b c d e f g h i j k l m"
  expect fields_cut(Unbounded {}, fields, "0 to 1000") == fields
}

data Unlucky { amount: Count } where amount != 7
data PartPaid { amount: Count, paid: Int = 0 } where paid <= amount

test "such a field is cut into the same bands as any other" {
  bands: List<Text> = ["0 <= amount <= 250: 1", "751 <= amount <= 1000: 1"]
  expect bands_of([Unlucky { amount: 5 }, Unlucky { amount: 999 }], "amount", 4) == bands
  expect bands_of([PartPaid { amount: 5 }, PartPaid { amount: 999 }], "amount", 4) == bands
}

type Mark = Int where 0 <= it <= 100
type MatchedPass = Mark where it is 50..=100
type CalledPass = Mark where is_rating(it / 20)
type PlainPass = Mark where 50 <= it <= 100

data Exam { matched: MatchedPass = 50, called: CalledPass = 50, plain: PlainPass = 50 }

test "a declared range is refused for a pattern's bounds, but cut in spite of a function's" {
  expect range_of(Exam {}, "matched") == "refused"
  expect range_of(Exam {}, "called") == "0 to 100" and range_of(Exam {}, "plain") == "50 to 100"
}

type Claimed { stars: u8 }
  claim 1 <= @stars <= 5

Claimed is Readable { may read }

test "a range that's stated in a claim isn't seen" {
  expect bands_of([Claimed { stars: 1 }, Claimed { stars: 5 }], "stars", 4)
    == ["0 <= stars <= 63: 2"]
}

data Shift { hour: u8 = 9, hours: u8 = 8, our: u8 = 0 } where hour != 13 and @hours != 0

test "a condition on other fields leaves an integer type's own range" {
  expect bands_of([Shift {}], "our", 2) == ["0 <= our <= 127: 1"]
}

// ---- Records that are refined or wrapped ----

data Review { stars: u8 }
data Invoice { amount: Int, paid: Count = 0 } where 0 <= amount <= 1_000_000

type Rated = Review where 1 <= it.stars <= 5
type Small = Invoice where 0 <= it.amount <= 99

test "a range on a refinement of the record can't be read, so its bands are refused" {
  reviews: List<Rated> = List.filled_by(100, at => Review { stars: u8(1 + at % 5) })
  expect bands_of(reviews, "stars", 5) fails :no_range("stars")
  invoices: List<Small> = List.filled_by(100, amount => Invoice { amount })
  expect bands_of(invoices, "amount", 4) fails :no_range("amount")
}

data Ledger {
  count: Count = 0,
  amount: Amount = 0,
  heat: Heat = 0.0,
  level: u8 = 0,
  units: Count = 0,
  paid: Count = 0,
}

// Each of these allows 0 to 100 in every field but `paid`.
type ListedLedger = Ledger
  where 0 <= it.count <= 100, it.amount <= 100, it.heat <= 100.0, it.level <= 100, it.units <= 100

type JoinedLedger = Ledger
  where it.count <= squared
    and petty_limit >= it.amount
    and it.heat <= hot
    and Int(it.level) <= 100
    and it.units <= caps.paid

type Twice = ListedLedger where it.paid != 7
type Inner = Ledger where it.count <= 500

type Outer = Inner
  where it.count <= 100,
    it.amount.units <= 10_000,
    it.heat <= warm * 2.0,
    is_small(it.level),
    it.paid <= it.units <= 100

fn is_small(level: u8) -> Bool { level <= 100 }

fn check_ranges<R: Owned + Copy + Readable>(record: R) {
  expect fields_cut(record, "count amount heat level units", "0 to 100") == ""
  expect range_of(record, "paid") == "0 to 1000"
}

test "however a record is refined, a wider range is never cut, and other fields still are" {
  check_ranges<ListedLedger>(Ledger {})
  check_ranges<JoinedLedger>(Ledger {})
  check_ranges<Twice>(Ledger {})
  check_ranges<Outer>(Ledger {})
}

type Settled = Ledger where it.count != 7, it.paid <= it.units, is_balanced(it)

fn is_balanced(ledger: Ledger) -> Bool { ledger.paid <= ledger.count }

test "a refinement that sets no fixed bound doesn't stop a declared range from being cut" {
  fields = "count units paid heat"
  expect fields_cut<Settled>(Ledger {}, fields, "0 to 1000") == fields
}

test "a refinement's field can be grouped by value, cut at edges and measured" {
  reviews: List<Rated> = [Review { stars: 3 }, Review { stars: 5 }]
  expect other_uses(reviews, "stars") == [("stars = 3", 0.0), ("3 <= stars", 1.0)]
  invoices: List<Small> = [Invoice { amount: 3 }, Invoice { amount: 5 }]
  expect other_uses(invoices, "amount") == [("amount = 3", 0.0), ("3 <= amount", 1.0)]
}

data Graded { stars: u8, level: u8 = 0 } where 1 <= stars <= 5

type OwnGraded = distinct Graded
type Lucky = Graded where it.level != 7

test "a record keeps its range inside a Box, a Frozen or a distinct type" {
  records = [Graded { stars: 1 }, Graded { stars: 5 }]
  bands = each(
    bands_of(records, "stars", 5),
    bands_of(records.map(record => Box.of(record)), "stars", 5),
    bands_of(records.map(record => Frozen.of(record)), "stars", 5),
    bands_of(records.map(record => OwnGraded(record)), "stars", 5),
  )

  expect bands == ["stars = 1: 1", "stars = 5: 1"]
}

test "a refinement that mentions a field stops its integer type's limits from being cut" {
  records: List<Lucky> = [Graded { stars: 1 }]
  expect bands_of(records, "level", 4) fails :no_range("level")
  expect bands_of(records, "stars", 5) == ["stars = 1: 1"]
}

// ---- The limits of integer types ----

type Positive32 = i32 where it >= 0
type Small32 = i32 where 0 <= it <= 999
type SmallUnsigned = u32 where it <= 999

data Amounts {
  plain: i32 = 5,
  unsigned: u32 = 5,
  optional: i32? = 5,
  positive: Positive32 = 5,
  small: Small32 = 5,
  small_unsigned: SmallUnsigned = 5,
  short: u16 = 5,
}

test "a 32-bit integer with no declared range can be chosen by value or measured, but not cut" {
  field = each("plain", "unsigned", "optional", "positive")
  expect bands_of([Amounts {}], field, 5) fails :no_range(_)
  amounts = [Amounts {}, Amounts { plain: 7, unsigned: 7, optional: 7, positive: 7 }]
  expect other_uses(amounts, field) == [("{field} = 5", 0.0), ("3 <= {field}", 1.0)]
}

test "a 32-bit integer is cut from its declared range, and a 16-bit one from its type's" {
  (amounts, name, band) = each(
    (Amounts {}, "small", "0 <= small <= 199"),
    (Amounts { small: 999 }, "small", "800 <= small <= 999"),
    (Amounts {}, "small_unsigned", "0 <= small_unsigned <= 199"),
    (Amounts { small_unsigned: 999 }, "small_unsigned", "800 <= small_unsigned <= 999"),
    (Amounts {}, "short", "0 <= short <= 13107"),
  )

  expect bands_of([amounts], name, 5) == ["{band}: 1"]
}

type SignedFrom = i32 where it >= 1
type SignedTo = i32 where it <= 9
type SignedBoth = SignedFrom where it <= 9
type SignedBeyond = i32 where -5_000_000_000 <= it <= 5_000_000_000
type SignedWhole = i32 where -2_147_483_648 <= it <= 2_147_483_647
type SignedId = distinct i32
type UnsignedFrom = u32 where it >= 1
type UnsignedTo = u32 where it <= 9
type UnsignedBoth = UnsignedFrom where it <= 9
type UnsignedBeyond = u32 where it <= 5_000_000_000
type UnsignedWhole = u32 where it <= 4_294_967_295
type UnsignedId = distinct u32

test "each end that's cut from a type of 32 bits or more is declared, or is an unsigned type's 0" {
  (range, expected) = each(
    (range_of_type<i32>(5), "refused"),
    (range_of_type<SignedFrom>(5), "refused"),
    (range_of_type<SignedTo>(5), "refused"),
    (range_of_type<SignedBoth>(5), "1 to 9"),
    (range_of_type<SignedBeyond>(5), "-5000000000 to 5000000000"),
    (range_of_type<SignedWhole>(5), "-2147483648 to 2147483647"),
    (range_of_type(SignedId(5)), "refused"),
    (range_of_type<u32>(5), "refused"),
    (range_of_type<UnsignedFrom>(5), "refused"),
    (range_of_type<UnsignedTo>(5), "0 to 9"),
    (range_of_type<UnsignedBoth>(5), "1 to 9"),
    (range_of_type<UnsignedBeyond>(5), "0 to 5000000000"),
    (range_of_type<UnsignedWhole>(5), "0 to 4294967295"),
    (range_of_type(UnsignedId(5)), "refused"),
    (range_of_type<F32>(5.0), "refused"),
    (range_of_type<Int>(5), "refused"),
    (range_of_type<u64>(5), "refused"),
    (range_of_type<i128>(5), "refused"),
  )

  expect range == expected
}

test "a type of 8 or 16 bits is a range by itself" {
  expect range_of_type<u8>(5) == "0 to 255" and range_of_type<i8>(5) == "-128 to 127"
  expect range_of_type<u16>(5) == "0 to 65535" and range_of_type<i16>(5) == "-32768 to 32767"
}

data Ends { a: i32 = 1, b: i32 = 1, c: SignedFrom = 1, d: u32 = 1, e: UnsignedFrom = 1 }
  where a >= 1, b <= 5, c <= 5, d >= 1, e <= 5

test "a record's own condition has to leave no end of a 32-bit field undeclared" {
  expect fields_cut(Ends {}, "a b c d e", "1 to 5") == "c e"
}

test "a Size isn't a range by itself" {
  expect bands_of([Vote { stars: 1 }], "words", 5) fails :no_range("words")
}

data Transfer { amount: SafeInt }

test "a plain SafeInt has no range to cut" {
  transfers = [Transfer { amount: 5 }, Transfer { amount: 5_000_000 }]
  expect bands_of(transfers, "amount", 5) fails :no_range("amount")
}

type SafeFrom = SafeInt where it >= 0
type SafeTo = SafeInt where it <= 999
type SafeMatched = SafeInt where it is 0..=999
type SafeCalled = SafeInt where is_even(it)
type SafeId = distinct SafeInt
type SizeId = distinct Size

test "no band is cut from the limits of a wide type that the prelude declares" {
  range = each(
    range_of_type<SafeInt>(5),
    range_of_type(SafeId(5)),
    range_of_type<SafeFrom>(5),
    range_of_type<SafeTo>(5),
    range_of_type<SafeMatched>(5),
    range_of_type<SafeCalled>(4),
    range_of_type<Size>(5),
    range_of_type(SizeId(5)),
    range_of_type<WideInt>(5),
  )

  expect range == "refused"
}

data Safe {
  plain: SafeInt = 5,
  optional: SafeInt? = 5,
  from: SafeInt = 5,
  to: SafeInt = 5,
  amount: SafeInt = 5,
  joint: SafeFrom = 5,
  beyond: SafeFrom = 5,
} where from >= 0, to <= 999, 0 <= amount <= 999, joint <= 999, beyond <= 1 << 60

test "a SafeInt is cut between the ends that are declared, and needs none for anything else" {
  expect range_of(Safe {}, "joint") == "0 to 999"
    and range_of(Safe {}, "beyond") == "0 to {1 << 60}"
  expect bands_of([Safe {}, Safe { amount: 999 }], "amount", 5)
    == ["0 <= amount <= 199: 1", "800 <= amount <= 999: 1"]

  field = each("plain", "optional", "from", "to")
  expect bands_of([Safe {}], field, 5) fails :no_range(_)
  safes = [Safe {}, Safe { plain: 7, optional: 7, from: 7, to: 7 }]
  expect other_uses(safes, field) == [("{field} = 5", 0.0), ("3 <= {field}", 1.0)]
}
