// Tests a whole Sampler. The shared helpers come first, and then the tests, by topic.

type Region = north | south | east
type Amount = Int where 0 <= it <= 99

data Sale { region: Region, amount: Amount, id: Int = 0 }
data Payment { region: Text, amount: Int, id: Int = 0 }
data Reading { region: Region, amount: F64? }

fn sampler_of<R: Owned + Copy + Readable>(records: [R], plan: Plan) -> Sampler<R> {
  var sampler = Sampler<R>.new(plan)
  for record in records { sampler.add(record) }
  sampler
}

// Strata by region, with the amount measured. Amounts from `key_from` up are key items.
fn regions_plan(
  capacity: Capacity,
  seed: Int = 1,
  least: Least? = none,
  key_from: Int? = none,
) -> Plan {
  var plan = Plan { by: [:value("region")], spread_of: "amount", capacity, seed }
  if least is some(given) { plan.least = given }
  if key_from is some(high) {
    plan.key_items = KeyItems { field: "amount", high: "{high}" }
  }

  plan
}

fn sales_plan(capacity: Capacity, seed: Int = 1) -> Plan {
  Plan { ..regions_plan(capacity, seed), by: [:value("region"), :bands("amount", 2)] }
}

fn slots_of<R: Owned + Copy>(sampler: Sampler<R>) -> List<Int> {
  sampler.strata().map(stratum => stratum.slots)
}

fn shortfalls(sampler: Sampler<Payment>) -> List<Size> {
  sampler.strata().map(stratum => stratum.short)
}

fn summary(sampler: Sampler<Payment>) -> List<Text> {
  sampler.strata().map(stratum => "{stratum.name}: {stratum.slots} of {stratum.seen}")
}

fn ids_of(sampler: Sampler<Payment>) -> List<Int> {
  sampler.strata().flat_map(stratum => stratum.records.map(payment => payment.id))
}

// Checks that over many seeds, each id is sampled about as often as `chances[id]` says.
fn check_chances<E>(chances: [F64], sampled_ids: fn(Int) -> List<Int> fails E) {
  runs = 2000
  var times_sampled = List.filled(chances.size, 0)
  for seed in 0..runs {
    for id in sampled_ids(seed) { times_sampled[id] += 1 }
  }

  for id, chance in chances {
    error = (F64(runs) * chance * (1.0 - chance)).sqrt()
    expect (F64(times_sampled[id]) - F64(runs) * chance).abs() < 4.5 * error
  }
}

fn sales_in(region: Region, amounts: [Amount]) -> List<Sale> {
  amounts.map(amount => Sale { region, amount })
}

// The north has the stream to itself, and then the south outgrows it while the east trickles in.
fn shifting_stream() -> List<Sale> {
  List.filled_by(150, id => if id < 50 {
    Sale { region: :north, amount: id % 9, id }
  } else if id % 10 == 5 {
    Sale { region: :east, amount: 50 + id % 7, id }
  } else {
    Sale { region: :south, amount: id * 7 % 50, id }
  })
}

// Gives each payment its place in the stream as its id.
fn numbered(payments: [Payment]) -> List<Payment> {
  List.filled_by(payments.size, id => Payment { ..payments[id], id })
}

fn one_to(last: Size, region: Str) -> List<Payment> {
  List.filled_by(last, at => Payment { region, amount: at + 1 })
}

fn flat(count: Size, region: Str) -> List<Payment> {
  List.filled(count, Payment { region, amount: 25 })
}

fn thousands(count: Size) -> List<Payment> {
  List.filled(count, Payment { region: "sales", amount: 1000 })
}

// So many regions, each with the amounts from 1 to `size`.
fn small_regions(count: Size, size: Size) -> List<Payment> {
  List.filled_by(count, at => one_to(size, "{at}")).flat_map(region => region)
}

const rising = one_to(100, "sales")
const fees = flat(100, "fees")

const skewed = List.filled_by(10_000, at => Payment {
  region: "a",
  amount: 1_000_000 / (1 + 7919 * at % 10_000),
})

// ---- What a sampler reports ----

test "a stratum reports its labels, counts, spread and weight" {
  large = Sale { region: :east, amount: 70, id: 6 }
  sampler = sampler_of(sales_in(:north, [10, 30, 10, 30, 10, 30]) + [large], sales_plan(4))
  [north, east] = sampler.strata() else panic("there are two strata")
  expect north.labels == [:value("north"), :band(0)]
  expect north.name == "region = north, 0 <= amount <= 49"
  expect north.seen == 6 and north.slots == 3 and north.weight() == 2.0
  expect (north.spread - 10.0).abs() < 1e-12
  expect east.records == [large] and east.weight() == 1.0
  expect sampler.seen_in([:value("south"), :band(0)]) == 0
}

test "an empty stream has no strata" {
  sampler = sampler_of<Sale>([], sales_plan(3))
  expect sampler.strata().is_empty() and sampler.sample().is_empty()
}

test "every record is kept until the slots run out" {
  strata = sampler_of(sales_in(:north, [1]) + sales_in(:south, [2, 3]), sales_plan(10)).strata()
  expect strata.map(stratum => (stratum.slots, stratum.records.size)) == [(8, 1), (2, 2)]
}

test "a plan with nothing to group by has one stratum" {
  sampler = sampler_of(shifting_stream(), Plan { ..sales_plan(7), by: [] })
  expect sampler.strata().map(stratum => (stratum.seen, stratum.records.size)) == [(150, 7)]
}

type Usd = Decimal(2)

data Invoice { amount: Usd }

test "an amount is cut at listed edges, and a band is reported once it has a record" {
  by: List<By> = [:edges("amount", ["100", "500", "2000"])]
  invoices = [Usd(-5), 99.99, 100, 499.99, 1_000_000].map(amount => Invoice { amount })
  sampler = sampler_of(invoices, Plan { by, spread_of: "amount", capacity: 10, seed: 1 })
  expect sampler.strata().map(stratum => (stratum.name, stratum.labels, stratum.seen)) == [
    ("amount < 100.00", [:band(0)], 2),
    ("100.00 <= amount < 500.00", [:band(1)], 2),
    ("2000.00 <= amount", [:band(3)], 1),
  ]
}

test "a capacity or a count of bands costs nothing until it's used" {
  plan = Plan {
    by: [:bands("amount", 1 << 56)],
    spread_of: none,
    capacity: Int.max_value(),
    seed: -1,
  }

  sampler = sampler_of(sales_in(:east, [99, 0, 99]), plan)
  expect sampler.strata().map(stratum => stratum.name) == ["amount = 99", "amount = 0"]
  expect sampler.strata().sum(stratum => stratum.slots) == Int.max_value()
}

test "a weighted sample is refused if it would leave a stratum out" {
  sampler = sampler_of(sales_in(:north, [1, 99]) + sales_in(:south, [2, 3]), sales_plan(2))
  expect sampler.sample() fails TooManyStrata { strata: 3, capacity: 2 }
  expect sampler.strata()[2].seen == 2 and sampler.strata()[2].weight() is none
  expect "{TooManyStrata { strata: 3, capacity: 2 }}" == "a capacity of 2 is too small for 3 strata"
}

test "the report agrees with a plain grouping of the whole stream" (drawn: List<Sale>, seed: Int) {
  sales = List.filled_by(drawn.size, id => Sale { ..drawn[id], id })
  capacity = each(1, 2, 5, 6, 9)
  sampler = sampler_of(sales, sales_plan(capacity, seed))
  var groups = Map<(Region, Bool), List<Sale>>()
  for sale in sales {
    groups.get_or_insert((sale.region, sale.amount >= 50), []).push(sale)
  }

  strata = sampler.strata()
  expect strata.size == groups.size
  for at, members in groups.values() {
    records = strata[at].records
    expect strata[at].seen == members.size and sampler.seen_in(strata[at].labels) == members.size
    expect members.all(sale => sampler.labels_of(sale) == strata[at].labels)
    expect records.all(sale => members.has(sale)) and Set.of(records).size == records.size
    if groups.size > capacity { continue }
    weighted = sampler.sample().filter(entry => members.has(entry.record))
    expect weighted.map(entry => entry.record) == records
    expect (weighted.sum(entry => entry.weight) - F64(members.size)).abs() < 1e-9
  }
}

test "a stratum's spread is that of all its measurements" (rows: List<(Region, i16?)>) {
  readings =
    rows.map(((region, amount)) => Reading { region, amount: amount.map(value => F64(value)) })
  for stratum in sampler_of(readings, regions_plan(each(1, 3, 50))).strata() {
    members = readings.filter(reading => stratum.labels == [:value(reading.region.name)])
    values = members.filter_map(reading => reading.amount)
    expect stratum.seen == members.size
    if values.is_empty() {
      expect stratum.spread == 0.0
      continue
    }

    mean = values.sum() / F64(values.size)
    variance = values.sum(value => (value - mean) * (value - mean)) / F64(values.size)
    expect (stratum.spread - variance.sqrt()).abs() < 1e-8
  }
}

test "a record with no usable measurement is counted and sampled, but adds no spread" {
  unusable: F64? = each(none, F64.nan(), F64.infinity(), -F64.infinity())
  readings = List.filled_by(400, at => if at % 2 == 0 {
    Reading { region: :north, amount: if at % 4 == 0 { unusable } else { 100.0 } }
  } else {
    Reading { region: :south, amount: F64(at % 4) }
  })

  strata = sampler_of(readings, regions_plan(10)).strata()
  expect strata.map(stratum => (stratum.seen, stratum.slots)) == [(200, 3), (200, 7)]
  expect strata[0].spread == 0.0
  all_north = sampler_of(readings, regions_plan(400)).strata()[0].records
  expect all_north.count(reading => reading.amount != 100.0) == 100
}

// ---- How the slots are shared ----

test "with no field to measure, slots go by size" {
  sales = List.filled_by(4000, at => Sale {
    region: if at % 4 == 3 { :south } else { :north },
    amount: 0,
  })

  sampler = sampler_of(sales, Plan { ..regions_plan(20), spread_of: none })
  expect slots_of(sampler) == [15, 5]
}

test "a late stratum can end under its share by size, even with no field to measure" {
  plan = Plan { ..regions_plan(1000, each(1, 2)), spread_of: none }
  expect slots_of(sampler_of(flat(730_000, "a") + flat(36_500, "b"), plan)) == [965, 35]
  mixed = List.filled(36_500, flat(20, "a") + flat(1, "b")).flat_map(run => run)
  expect slots_of(sampler_of(mixed, plan)) == [952, 48]
}

test "strata that Neyman allocation gives over half their shares by size get just that" {
  payments = List.filled_by(2000, at => if at % 2 == 0 {
    Payment { region: "a", amount: at / 2 % 2 * 10 }
  } else {
    Payment { region: "b", amount: at / 2 % 2 * 20 }
  })

  expect slots_of(sampler_of(payments, regions_plan(30))) == [10, 20]
}

test "a stratum with no spread keeps half its share by size, whether it comes first or last" {
  expect slots_of(sampler_of(fees + rising, regions_plan(20))) == [6, 14]
  sampler = sampler_of(rising + fees, regions_plan(20))
  expect slots_of(sampler) == [15, 5]
  expect sampler.strata()[1].spread == 0.0 and sampler.strata()[1].weight() == 20.0
}

test "a stratum that starts with no spread isn't starved" {
  readings = List.filled_by(20_000, at => Reading {
    region: if at < 10_000 { :north } else { :south },
    amount: if 10_000 <= at < 10_200 { 0.0 } else { F64(at % 3 - 1) },
  })

  expect slots_of(sampler_of(readings, regions_plan(1000))) == [503, 497]
}

type Serial = Int where 0 <= it <= 9_999

data Part { serial: Serial }

test "the later bands of a sorted stream aren't starved" {
  plan = Plan { by: [:bands("serial", 4)], spread_of: "serial", capacity: 1000, seed: 1 }
  slots = slots_of(sampler_of(List.filled_by(10_000, serial => Part { serial }), plan))
  expect slots[..2].sum() == 639 and slots[2..] == [213, 148]
}

test "a new stratum gets its slot even if no other has one to spare" {
  payments = rising + ["b", "c", "d", "e"].map(region => Payment { region, amount: 1 })
  expect slots_of(sampler_of(payments[..103], regions_plan(4))) == [1, 1, 1, 1]
  strata = sampler_of(payments, regions_plan(4)).strata()
  expect strata.map(stratum => (stratum.seen, stratum.slots))
    == [(100, 1), (1, 1), (1, 1), (1, 1), (1, 0)]
}

// ---- Key items ----

test "records at or beyond either limit are all taken, and the others share what's left" {
  payments =
    one_to(500, "a") + [1000, 5000, -1000, -999, 999].map(amount => Payment { region: "a", amount })
  key_items = KeyItems { field: "amount", low: "-1000", high: "1000" }
  sampler = sampler_of(payments, Plan { ..regions_plan(20, each(1..=3)), by: [], key_items })
  expect summary(sampler) == ["all other records: 17 of 502", "key items: 3 of 3"]
  expect sampler.strata().map(stratum => stratum.labels) == [[], [:key_item]]
  expect sampler.sample()[17..].map(entry => (entry.record.amount, entry.weight))
    == [(1000, 1.0), (5000, 1.0), (-1000, 1.0)]
  expect sampler.seen_in([:key_item]) == 3 and (sampler.strata()[1].spread - 2494.438).abs() < 0.001
}

test "key items come off the shares by size, whether they're first or last" {
  plan = regions_plan(30, each(1..=3), key_from: 1000)
  expect summary(sampler_of(rising + fees, plan))
    == ["region = sales: 22 of 100", "region = fees: 8 of 100"]
  others: List<Text> = ["region = sales: 15 of 100", "region = fees: 5 of 100"]
  expect summary(sampler_of(rising + fees + thousands(10), plan))
    == others + ["key items: 10 of 10"]
  expect summary(sampler_of(thousands(10) + rising + fees, plan))
    == ["key items: 10 of 10"] + others
}

test "an audit has bands at its own edges, and every large amount" {
  by: List<By> = [:edges("amount", ["200", "1000", "5000"])]
  sampler = sampler_of(skewed, Plan { ..regions_plan(100, each(1..=3), key_from: 50_000), by })
  expect summary(sampler).sorted() == [
    "1000 <= amount < 5000: 13 of 800",
    "200 <= amount < 1000: 17 of 4000",
    "5000 <= amount: 29 of 180",
    "amount < 200: 21 of 5000",
    "key items: 20 of 20",
  ]
}

const just_fitting = one_to(10, "a") + one_to(10, "b") + thousands(3)

test "the whole sample can be had while every key item fits, and fails from then on" {
  var sampler = sampler_of(just_fitting, regions_plan(5, each(1..=3), key_from: 1000))
  expect slots_of(sampler) == [1, 1, 3]
  expect sampler.sample().map(entry => entry.weight) == [10.0, 10.0, 1.0, 1.0, 1.0]

  sampler.add(Payment { region: "a", amount: 1000 })
  expect slots_of(sampler) == [1, 1, 3]
  expect sampler.sample() fails TooManyKeyItems { key_items: 4, capacity: 5, needed: 6 }
  expect "{TooManyKeyItems { key_items: 4, capacity: 5, needed: 6 }}"
    == "a capacity of 5 is too small for 4 key items: it would take 6"

  sampler.add(Payment { region: "b", amount: 7 })
  expect summary(sampler) == ["region = a: 1 of 10", "region = b: 1 of 11", "key items: 3 of 4"]
  expect sampler.sample() fails TooManyKeyItems { key_items: 4, capacity: 5, needed: 6 }
}

test "a new stratum takes a key item's slot if no other has more than one" {
  sampler = sampler_of(just_fitting + one_to(1, "c"), regions_plan(5, each(1..=3), key_from: 1000))
  expect summary(sampler)[2] == "key items: 2 of 3" and sampler.strata()[2].weight() == 1.5
  expect sampler.sample() fails TooManyKeyItems { key_items: 3, capacity: 5, needed: 6 }
}

test "with more strata than slots, the key items count as one stratum" {
  payments = one_to(1, "a") + one_to(1, "b") + thousands(each(1, 4))
  sampler = sampler_of(payments, regions_plan(2, key_from: 1000))
  expect slots_of(sampler) == [1, 1, 0]
  expect sampler.strata()[2].name == "key items" and sampler.strata()[2].seen == sampler.seen() - 2
  expect sampler.sample() fails TooManyStrata { strata: 3, capacity: 2 }
}

test "after any record, the sample has every key item or says what it would take" (
  rows: List<(Region, Bool)>,
  seed: Int,
) {
  capacity = each(1, 2, 3, 4, 7, 20)
  var sampler = sampler_of<Payment>([], regions_plan(capacity, seed, key_from: 1000))
  var large = List<Payment>(), regions = Set<Region>()
  for id, (region, is_large) in rows {
    payment = Payment { region: region.name, amount: id % 7 + if is_large { 1000 } else { 0 }, id }
    sampler.add(payment)
    if is_large { large.push(payment) } else { regions.add(region) }
    expect sampler.strata().sum(stratum => stratum.slots) == capacity

    strata = regions.size + min(large.size, 1)
    needed = regions.size + large.size
    if strata > capacity {
      expect sampler.sample() fails TooManyStrata { strata, capacity }
    } else if needed > capacity {
      expect sampler.sample() fails TooManyKeyItems { key_items: large.size, capacity, needed }
    } else {
      expect sampler.sample().filter(entry => entry.record.amount >= 1000)
        == large.map(record => Weighted { record, weight: 1.0 })
    }
  }
}

// ---- A least that there's room for ----

expect Least.of(0) is none and Least.of(1) == 1 and regions_plan(1).least == 1

test "a stratum with no spread has the least, whether it comes first or last" {
  plan = regions_plan(40, each(1..=3))
  sales = one_to(1000, "sales")
  payments = each(sales + fees[..20], fees[..20] + sales)
  expect summary(sampler_of(payments, plan)).sorted()
    == ["region = fees: 1 of 20", "region = sales: 39 of 1000"]

  sampler = sampler_of(payments, Plan { ..plan, least: 5 })
  expect summary(sampler).sorted() == ["region = fees: 5 of 20", "region = sales: 35 of 1000"]
  expect sampler.sample().count(entry => entry.record.region == "fees" and entry.weight == 4.0) == 5
  expect shortfalls(sampler) == [0, 0]
}

test "a stratum that has seen fewer than the least has them all" {
  payments = numbered(one_to(1000, "sales") + fees[..3])
  sampler = sampler_of(payments, regions_plan(40, each(1..=3), least: 5))
  expect summary(sampler) == ["region = sales: 37 of 1000", "region = fees: 3 of 3"]
  expect sampler.sample()[37..].map(entry => (entry.record.id, entry.weight))
    == [(1000, 1.0), (1001, 1.0), (1002, 1.0)]
  expect shortfalls(sampler) == [0, 0]
}

test "key items take their slots from a stratum that has more than the least" {
  large = List.filled(6, Payment { region: "sales", amount: 5000 })
  plan = regions_plan(40, each(1..=3), least: 5, key_from: 5000)
  sampler = sampler_of(one_to(1000, "sales") + fees[..20] + large, plan)
  expect summary(sampler)
    == ["region = sales: 29 of 1000", "region = fees: 5 of 20", "key items: 6 of 6"]
  expect shortfalls(sampler) == [0, 0, 0]
}

test "the least holds with no field to measure" {
  plan = Plan { ..regions_plan(50, each(1..=3)), spread_of: none }
  (least, slots) = each((1, [46, 3, 1]), (4, [42, 4, 4]))
  sampler = sampler_of(one_to(900, "a") + one_to(80, "b") + one_to(20, "c"), Plan { ..plan, least })
  expect slots_of(sampler) == slots
  expect shortfalls(sampler) == [0, 0, 0]
}

test "an audit's smallest band is brought up to the least" {
  plan = Plan {
    ..regions_plan(100, each(1..=3), key_from: 50_000),
    by: [:edges("amount", ["200", "1000", "5000", "20000"])],
  }

  (least, slots) = each((plan.least, [21, 20, 19, 14, 6]), (10, [21, 18, 18, 13, 10]))
  sampler = sampler_of(skewed, Plan { ..plan, least })
  expect summary(sampler).sorted() == [
    "1000 <= amount < 5000: {slots[2]} of 800",
    "200 <= amount < 1000: {slots[1]} of 4000",
    "20000 <= amount: {slots[4]} of 30",
    "5000 <= amount < 20000: {slots[3]} of 150",
    "amount < 200: {slots[0]} of 5000",
    "key items: 20 of 20",
  ]

  expect shortfalls(sampler) == [0; 6]
}

// ---- A least that there's no room for ----

test "a least that's over the capacity is accepted, and the stratum says how short it is" {
  plan = Plan { by: [], spread_of: "amount", capacity: 3, seed: each(1..=3) }
  (seen, sampled, short) = each((2, 2, 0), (4, 3, 1), (10, 3, 2))
  sampler = sampler_of(one_to(seen, "a"), Plan { ..plan, least: 5 })
  expect sampler.strata().map(stratum => (stratum.records.size, stratum.short))
    == [(sampled, short)]
  expect sampler.sample().map(entry => entry.record) == sampler.strata()[0].records
  expect shortfalls(sampler_of(one_to(seen, "a"), Plan { ..plan, least: Int.max_value() }))
    == [seen - sampled]
}

test "the key items, and a stratum that has no slot, can be short too" {
  plan = regions_plan(2, key_from: 1000)
  payments = thousands(4) + one_to(2, "a") + one_to(9, "b")
  expect shortfalls(sampler_of(payments, Plan { ..plan, least: 3 })) == [2, 1, 3]
  expect shortfalls(sampler_of(payments, Plan { ..plan, least: 1 })) == [0, 0, 1]
}

test "without room, the strata share the shortfall" {
  payments = one_to(100, "a") + one_to(100, "b") + fees
  sampler = sampler_of(payments, regions_plan(12, each(1..=3), least: 5))
  expect slots_of(sampler) == [4, 4, 4] and shortfalls(sampler) == [1, 1, 1]
}

test "a least that's too large doesn't leave a stratum fewer than one that just fits" {
  plan = regions_plan(40, each(1..=3))
  payments = one_to(1000, "sales") + fees[..20]
  expect slots_of(sampler_of(payments, Plan { ..plan, least: each(20, 40, Int.max_value()) }))
    == [20, 20]
  expect shortfalls(sampler_of(payments, Plan { ..plan, least: 40 })) == [20, 0]

  large = List.filled(6, Payment { region: "sales", amount: 5000 })
  key_items = KeyItems { field: "amount", high: "5000" }
  expect slots_of(sampler_of(payments + large, Plan { ..plan, key_items, least: 40 }))
    == [17, 17, 6]
}

test "an audit with too many strata for the least leaves none with one record" {
  payments = List.filled_by(50_000, at => Payment {
    region: "{(at + at / 10_000) % 7}",
    amount: 1_000_000 / (1 + 7919 * at % 10_000),
  })

  by: List<By> = [:value("region"), :edges("amount", ["1000", "5000", "20000", "50000"])]
  sampler = sampler_of(payments, Plan { ..regions_plan(200, each(1, 2)), by, least: 5 })
  expect slots_of(sampler).sorted() == List.filled(3, 3) + List.filled(25, 4) + List.filled(7, 13)
  expect sampler.strata().all(stratum => (stratum.slots == 13) == (stratum.labels[1] == :band(0)))
  expect shortfalls(sampler).sum() == 31
}

test "half a share by size comes before the least, if there aren't slots for both" {
  sampler = sampler_of(one_to(1000, "a") + small_regions(7, 5), regions_plan(40, least: 5))
  expect sampler.strata()[0].slots == 20 and shortfalls(sampler).sum() == 15
  expect sampler.strata()[1..].all(stratum => stratum.slots + stratum.short == 5)
}

test "half a share comes before the least even if the strata are over half as many as the slots" {
  (singles, first, last) = each((8, 10, 2), (9, 10, 1))
  payments = one_to(1000, "a") + small_regions(singles, 1) + one_to(3, "b")
  expect slots_of(sampler_of(payments, regions_plan(20, least: 3)))
    == [first] + List.filled(singles, 1) + [last]
}

// So many regions of five 25s each, and then one that has nearly all the records.
fn small_and_main(small: Size) -> List<Payment> {
  List.filled_by(5 * small, at => Payment { region: "{at / 5}", amount: 25 })
    + List.filled_by(50_000, at => Payment { region: "main", amount: 7919 * at % 1000 })
}

test "the main stratum isn't given up for the least, however many small ones there are" {
  (small, main_slots) = each((50, 50), (60, 40))
  sampler = sampler_of(small_and_main(small), regions_plan(100, each(1, 2), least: 5))
  expect slots_of(sampler) == List.filled(small, 1) + [main_slots]
  expect shortfalls(sampler) == List.filled(small, Size(4)) + [0]
}

test "where none has a slot to spare, the least counts for nothing" {
  varied = List.filled_by(70, at => Payment { region: "a", amount: at % 2 * 100 })
  singles = ["c", "d", "e", "f"].flat_map(region => flat(1, region))
  plan = regions_plan(10, each(1..=3), least: 2)
  var sampler = sampler_of(varied + flat(30, "b") + singles, plan)
  expect slots_of(sampler) == [4, 2, 1, 1, 1, 1] and shortfalls(sampler) == [0; 6]

  sampler.add(Payment { region: "g", amount: 25 })
  expect slots_of(sampler) == [4, 1, 1, 1, 1, 1, 1] and shortfalls(sampler) == [0, 1, 0, 0, 0, 0, 0]
}

// Half of a's share is 9.8 before its last records come. If it had been left 9 slots then, it
// couldn't fairly have had a tenth in time.
test "room allows for half a share rounded up, since the stratum may go on growing" {
  var sampler = sampler_of(one_to(100, "a") + small_regions(4, 26), regions_plan(40, least: 8))
  for payment in one_to(5, "a") { sampler.add(payment) }
  expect sampler.strata()[0].slots == 40 * 105 / (2 * 209)
}

test "a stratum that was left short doesn't get its records back when there's room again" {
  var sampler = sampler_of(one_to(1000, "a") + small_regions(5, 5), regions_plan(40, least: 5))
  expect shortfalls(sampler) == [0, 1, 1, 1, 1, 1]

  // The two large strata now need 10 slots each, and the four small ones 5. Only the one that gets
  // more records can make up its shortfall.
  for payment in one_to(1000, "0") { sampler.add(payment) }
  expect shortfalls(sampler) == [0, 0, 1, 1, 1, 1]
}

// ---- Equal chances and estimates ----

test "over many seeds, each record is sampled as often as the rest of its stratum" {
  sales = shifting_stream()
  sampler = sampler_of(sales, sales_plan(12))
  expect slots_of(sampler) == [3, 8, 1]
  strata = sampler.strata()
  chances = sales.map(sale => {
    stratum = strata.first_where(s => s.records[0].region == sale.region) else panic("it's there")
    F64(stratum.slots) / F64(stratum.seen)
  })

  check_chances(chances, seed => {
    sampler_of(sales, sales_plan(12, seed)).sample().map(entry => entry.record.id)
  })
}

test "over many seeds, each of a flat stratum's records is sampled as often as the rest" {
  payments = numbered(rising + fees)
  check_chances(List.filled(100, 0.15) + List.filled(100, 0.05), seed => {
    ids_of(sampler_of(payments, regions_plan(20, seed)))
  })
}

test "over many seeds, key items that don't all fit are sampled equally often" {
  payments = one_to(10, "a") + one_to(10, "b") + numbered(thousands(4))
  check_chances([0.75; 4], seed => {
    sampler = sampler_of(payments, regions_plan(5, seed, key_from: 1000))
    sampler.strata()[2].records.map(payment => payment.id)
  })
}

test "over many seeds, each record of a stratum that's kept at the least is sampled equally often" {
  payments = numbered(rising + fees[..20])
  check_chances(List.filled(100, 0.15) + List.filled(20, 0.25), seed => {
    sampler_of(payments, regions_plan(20, seed, least: 5)).sample().map(entry => entry.record.id)
  })
}

// Equal chances would also allow a sample of neighbors, whose estimates would swing widely on a
// stream that drifts.
test "an estimated total is unbiased, and as steady as the textbook's" {
  sales = List.filled_by(200, at => if at < 60 {
    Sale { region: :north, amount: at / 3 }
  } else {
    Sale { region: :south, amount: (at - 60) / 3 }
  })

  total = F64(sales.sum(sale => Int(sale.amount)))
  errors = List.filled_by(1000, seed => {
    sample = sampler_of(sales, sales_plan(20, seed)).sample()
    sample.sum(entry => entry.weight * F64(entry.record.amount)) - total
  })

  // This is the variance if each stratum's sample were drawn from it all at once.
  textbook = sampler_of(sales, sales_plan(20)).strata().sum(stratum => {
    (seen, slots) = (F64(stratum.seen), F64(stratum.slots))
    (seen * stratum.spread).powi(2) / slots * (seen - slots) / (seen - 1.0)
  })

  expect (errors.sum() / 1000.0).abs() < 4.0 * (textbook / 1000.0).sqrt()
  expect errors.sum(error => error * error) / 1000.0 < 1.15 * textbook
}

// ---- The sample that a seed gives ----

test "the seed decides the sample, and looking at it along the way changes nothing" {
  sales = shifting_stream()
  var watched = sampler_of<Sale>([], sales_plan(12))
  for sale in sales {
    watched.add(sale)
    expect watched.sample() == watched.sample()
  }

  expect watched.sample() == sampler_of(sales, sales_plan(12)).sample()
  expect watched.sample() != sampler_of(sales, sales_plan(12, seed: 2)).sample()
}

// A user may have to draw a sample again, so this test and the next two pin the records' ids.
test "a seed gives the sample that it always has" {
  (capacity, seed, ids) = each(
    (12, 1, "41 47 16 132 103 81 111 94 138 84 99 85"),
    (12, 2027, "10 15 17 146 103 56 70 81 92 113 98 95"),
    (5, 1, "44 54 86 113 75"),
  )

  sample = sampler_of(shifting_stream(), sales_plan(capacity, seed)).sample()
  expect sample.map(entry => "{entry.record.id}").join(" ") == ids
}

// A fifth of these are key items. The others are in 7 regions, whose sizes and spreads differ.
const uneven = List.filled_by(60, at => Payment {
  region: "{at * at % 13}",
  amount: if at % 5 == 4 { 1000 + at } else { at % 7 * (at * at % 13) },
  id: at,
})

// The capacities run from too few for the key items to enough for half shares.
test "a seed gives the sample that it always has, with key items" {
  (capacity, ids) = each(
    (12, "26 1 15 36 29 54 14 49 24 31 33 30"),
    (22, "0 40 2 42 10 4 9 14 19 24 29 34 39 44 49 54 59 5 47 45 32 48"),
    (
      32,
      "13 27 40 50 11 3 36 4 9 14 19 24 29 34 39 44 49 54 59 5 57 18 21 31 47 6 58 46 45 33 17 35",
    ),
  )

  sampler = sampler_of(uneven, regions_plan(capacity, key_from: 1000))
  expect ids_of(sampler).map(id => "{id}").join(" ") == ids
}

// The ids leave out the key items.
test "with room for the least, a seed gives the sample that it always has" {
  (least, capacity, ids) = each(
    (2, 32, "0 13 40 12 50 11 42 36 5 47 18 57 31 46 58 45 32 33 17 35"),
    (3, 38, "52 13 26 1 40 38 41 11 37 3 55 16 5 57 18 21 31 47 6 7 58 32 33 48 22 35"),
  )

  plan = regions_plan(capacity, least: least, key_from: 1000)
  sample = sampler_of(uneven, plan).sample().filter(entry => entry.record.amount < 1000)
  expect sample.map(entry => "{entry.record.id}").join(" ") == ids
}
