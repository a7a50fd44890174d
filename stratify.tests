type Region = north | south | east
type Amount = Int where 0 <= it <= 99

data Sale { region: Region, amount: Amount, id: Int = 0 }

fn sampler_of(sales: [Sale], capacity: Capacity, seed: Int = 1) -> Sampler<Sale> {
  by: List<By> = [:value("region"), :bands("amount", 2)]
  var sampler = Sampler<Sale>.new(Plan { by, spread_of: "amount", capacity, seed })
  for id, sale in sales { sampler.add(Sale { ..sale, id }) }
  sampler
}

fn sales_in(region: Region, amounts: [Amount]) -> List<Sale> {
  amounts.map(amount => Sale { region, amount })
}

test "a stratum reports its labels, counts, spread and weight" {
  sampler = sampler_of(sales_in(:north, [10, 30, 10, 30, 10, 30]) + sales_in(:east, [70]), 4)
  [north, east] = sampler.strata() else panic("there are two strata")
  expect north.labels == [:value("north"), :band(0)]
  expect north.name == "region = north, 0 <= amount <= 49"
  expect north.seen == 6 and north.slots == 3 and north.weight() == 2.0
  expect (north.spread - 10.0).abs() < 1e-12
  expect east.records == [Sale { region: :east, amount: 70, id: 6 }] and east.weight() == 1.0
  expect sampler.seen_in([:value("south"), :band(0)]) == 0
}

test "an empty stream has no strata" {
  expect sampler_of([], 3).strata().is_empty() and sampler_of([], 3).sample().is_empty()
}

test "every record is kept until the slots run out" {
  strata = sampler_of(sales_in(:north, [1]) + sales_in(:south, [2, 3]), 10).strata()
  expect strata.map(stratum => (stratum.slots, stratum.records.size)) == [(8, 1), (2, 2)]
}

test "a weighted sample is refused if it would leave a stratum out" {
  sampler = sampler_of(sales_in(:north, [1, 99]) + sales_in(:south, [2, 3]), 2)
  expect sampler.sample() fails TooManyStrata { strata: 3, capacity: 2 }
  expect sampler.strata()[2].seen == 2 and sampler.strata()[2].weight() is none
  expect "{TooManyStrata { strata: 3, capacity: 2 }}" == "a capacity of 2 is too small for 3 strata"
}

test "the report agrees with a plain grouping of the whole stream" (sales: List<Sale>, seed: Int) {
  capacity = each(1, 2, 5, 6, 9)
  sampler = sampler_of(sales, capacity, seed)
  var groups = Map<(Region, Bool), List<Sale>>()
  for id, sale in sales {
    groups.get_or_insert((sale.region, sale.amount >= 50), []).push(Sale { ..sale, id })
  }

  strata = sampler.strata()
  expect strata.size == groups.size
  for at, members in groups.values() {
    records = strata[at].records
    expect strata[at].seen == members.size and sampler.seen_in(strata[at].labels) == members.size
    expect members.all(sale => sampler.labels_of(sale) == strata[at].labels)
    expect records.all(sale => members.has(sale)) and Set.of(records).size == records.size
    if groups.size > capacity { continue }
    weighted = sampler.sample().filter(entry => members.has(entry.record))
    expect weighted.map(entry => entry.record) == records
    expect (weighted.sum(entry => entry.weight) - F64(members.size)).abs() < 1e-9
  }
}

// The north has the stream to itself, and then the south outgrows it while the east trickles in.
fn shifting_stream() -> List<Sale> {
  List.filled_by(150, at => if at < 50 {
    Sale { region: :north, amount: at % 9 }
  } else if at % 10 == 5 {
    Sale { region: :east, amount: 50 + at % 7 }
  } else {
    Sale { region: :south, amount: at * 7 % 50 }
  })
}

test "over many seeds, each record is sampled as often as the rest of its stratum" {
  sales = shifting_stream()
  runs = 2000
  var times_sampled = List.filled(sales.size, 0)
  for seed in 0..runs {
    for entry in sampler_of(sales, 12, seed).sample() { times_sampled[entry.record.id] += 1 }
  }

  strata = sampler_of(sales, 12).strata()
  expect strata.map(stratum => stratum.slots) == [3, 8, 1]
  for id, sale in sales {
    stratum = strata.first_where(s => s.records[0].region == sale.region) else panic("it's there")
    chance = F64(stratum.slots) / F64(stratum.seen)
    error = (F64(runs) * chance * (1.0 - chance)).sqrt()
    expect (F64(times_sampled[id]) - F64(runs) * chance).abs() < 4.5 * error
  }
}

test "the seed decides the sample, and looking at it along the way changes nothing" {
  sales = shifting_stream()
  var watched = sampler_of([], 12)
  for id, sale in sales {
    watched.add(Sale { ..sale, id })
    expect watched.sample() == watched.sample()
  }

  expect watched.sample() == sampler_of(sales, 12).sample()
  expect watched.sample() != sampler_of(sales, 12, seed: 2).sample()
}

test "with no field to measure, slots go by size" {
  var sampler =
    Sampler<Sale>.new(Plan { by: [:value("region")], spread_of: none, capacity: 20, seed: 1 })
  for at in 0..4000 {
    sampler.add(Sale { region: if at % 4 == 3 { :south } else { :north }, amount: 0 })
  }

  expect sampler.strata().map(stratum => stratum.slots) == [15, 5]
}

// Equal chances would also allow a sample of neighbors, whose estimates would swing widely on a
// stream that drifts.
test "an estimated total is unbiased, and as steady as the textbook's" {
  sales = List.filled_by(200, at => if at < 60 {
    Sale { region: :north, amount: at / 3 }
  } else {
    Sale { region: :south, amount: (at - 60) / 3 }
  })

  total = F64(sales.sum(sale => Int(sale.amount)))
  errors = List.filled_by(1000, seed => {
    sampler_of(sales, 20, seed).sample().sum(entry => entry.weight * F64(entry.record.amount))
      - total
  })

  // This is the variance if each stratum's sample were drawn from it all at once.
  textbook = sampler_of(sales, 20).strata().sum(stratum => {
    (seen, slots) = (F64(stratum.seen), F64(stratum.slots))
    (seen * stratum.spread).powi(2) / slots * (seen - slots) / (seen - 1.0)
  })

  expect (errors.sum() / 1000.0).abs() < 4.0 * (textbook / 1000.0).sqrt()
  expect errors.sum(error => error * error) / 1000.0 < 1.15 * textbook
}

test "a capacity or a count of bands costs nothing until it's used" {
  plan = Plan {
    by: [:bands("amount", 1 << 56)],
    spread_of: none,
    capacity: Int.max_value(),
    seed: -1,
  }

  var sampler = Sampler<Sale>.new(plan)
  for sale in sales_in(:east, [99, 0, 99]) { sampler.add(sale) }
  expect sampler.strata().map(stratum => stratum.name) == ["amount = 99", "amount = 0"]
  expect sampler.strata().sum(stratum => stratum.slots) == Int.max_value()
}

data Reading { region: Region, heat: F64? }

fn strata_of(readings: [Reading], capacity: Capacity) -> List<Stratum<Reading>> {
  plan = Plan { by: [:value("region")], spread_of: "heat", capacity, seed: 1 }
  var sampler = Sampler<Reading>.new(plan)
  for reading in readings { sampler.add(reading) }
  sampler.strata()
}

test "a record with no usable measurement is counted and sampled, but adds no spread" {
  unusable: F64? = each(none, F64.nan(), F64.infinity(), -F64.infinity())
  readings = List.filled_by(400, at => if at % 2 == 0 {
    Reading { region: :north, heat: if at % 4 == 0 { unusable } else { 100.0 } }
  } else {
    Reading { region: :south, heat: F64(at % 4) }
  })

  expect strata_of(readings, 10).map(stratum => (stratum.seen, stratum.slots))
    == [(200, 3), (200, 7)]
  expect strata_of(readings, 10)[0].spread == 0.0
  expect strata_of(readings, 400)[0].records.count(reading => reading.heat != 100.0) == 100
}

test "a stratum's spread is that of all its measurements" (rows: List<(Region, i16?)>) {
  readings = rows.map(((region, heat)) => Reading { region, heat: heat.map(value => F64(value)) })
  for stratum in strata_of(readings, each(1, 3, 50)) {
    members = readings.filter(reading => stratum.labels == [:value(reading.region.name)])
    values = members.filter_map(reading => reading.heat)
    expect stratum.seen == members.size
    if values.is_empty() {
      expect stratum.spread == 0.0
      continue
    }

    mean = values.sum() / F64(values.size)
    variance = values.sum(value => (value - mean) * (value - mean)) / F64(values.size)
    expect (stratum.spread - variance.sqrt()).abs() < 1e-8
  }
}

test "a plan with nothing to group by has one stratum" {
  var sampler = Sampler<Sale>.new(Plan { by: [], spread_of: "amount", capacity: 7, seed: 1 })
  for sale in shifting_stream() { sampler.add(sale) }
  expect sampler.strata().map(stratum => (stratum.seen, stratum.records.size)) == [(150, 7)]
}

test "a stratum that starts with no spread isn't starved" {
  readings = List.filled_by(20_000, at => Reading {
    region: if at < 10_000 { :north } else { :south },
    heat: if 10_000 <= at < 10_200 { 0.0 } else { F64(at % 3 - 1) },
  })

  expect strata_of(readings, 1000).map(stratum => stratum.slots) == [503, 497]
}

type Serial = Int where 0 <= it <= 9_999

data Part { serial: Serial }

test "the later bands of a sorted stream aren't starved" {
  plan = Plan { by: [:bands("serial", 4)], spread_of: "serial", capacity: 1000, seed: 1 }
  var sampler = Sampler<Part>.new(plan)
  for serial in 0..10_000 { sampler.add(Part { serial }) }
  slots = sampler.strata().map(stratum => stratum.slots)
  expect slots[..2].sum() == 639 and slots[2..] == [213, 148]
}

data Payment { region: Text, amount: Int, id: Int = 0 }

fn paid(payments: [Payment], capacity: Capacity, seed: Int = 1) -> List<Stratum<Payment>> {
  plan = Plan { by: [:value("region")], spread_of: "amount", capacity, seed }
  var sampler = Sampler<Payment>.new(plan)
  for id, payment in payments { sampler.add(Payment { ..payment, id }) }
  sampler.strata()
}

const rising = List.filled_by(100, at => Payment { region: "sales", amount: at + 1 })
const fees = List.filled(100, Payment { region: "fees", amount: 25 })

test "a stratum with no spread keeps half its share by size, whether it comes first or last" {
  expect paid(fees + rising, 20).map(stratum => stratum.slots) == [6, 14]
  strata = paid(rising + fees, 20)
  expect strata.map(stratum => stratum.slots) == [15, 5]
  expect strata[1].spread == 0.0 and strata[1].weight() == 20.0
}

test "over many seeds, each of a flat stratum's records is sampled as often as the rest" {
  runs = 2000
  var times_sampled = List.filled(200, 0)
  for seed in 0..runs {
    for stratum in paid(rising + fees, 20, seed) {
      for payment in stratum.records { times_sampled[payment.id] += 1 }
    }
  }

  for id, times in times_sampled {
    chance = if id < 100 { 0.15 } else { 0.05 }
    expect (F64(times) - F64(runs) * chance).abs()
      < 4.5 * (F64(runs) * chance * (1.0 - chance)).sqrt()
  }
}

test "strata that Neyman allocation gives over half their shares by size get just that" {
  payments = List.filled_by(2000, at => if at % 2 == 0 {
    Payment { region: "a", amount: at / 2 % 2 * 10 }
  } else {
    Payment { region: "b", amount: at / 2 % 2 * 20 }
  })

  expect paid(payments, 30).map(stratum => stratum.slots) == [10, 20]
}

test "a new stratum gets its slot even if no other has one to spare" {
  payments = rising + ["b", "c", "d", "e"].map(region => Payment { region, amount: 1 })
  expect paid(payments[..103], 4).map(stratum => stratum.slots) == [1, 1, 1, 1]
  expect paid(payments, 4).map(stratum => (stratum.seen, stratum.slots))
    == [(100, 1), (1, 1), (1, 1), (1, 1), (1, 0)]
}

// These are the records that were sampled before a plan could have edges or key items.
test "a seed gives the sample that it always has" {
  (capacity, seed, ids) = each(
    (12, 1, "41 47 16 132 103 81 111 94 138 84 99 85"),
    (12, 2027, "10 15 17 146 103 56 70 81 92 113 98 95"),
    (5, 1, "44 54 86 113 75"),
  )

  sample = sampler_of(shifting_stream(), capacity, seed).sample()
  expect sample.map(entry => "{entry.record.id}").join(" ") == ids
}

type Usd = Decimal(2)

data Invoice { amount: Usd }

test "an amount is cut at listed edges, and a band is reported once it has a record" {
  by: List<By> = [:edges("amount", ["100", "500", "2000"])]
  var sampler = Sampler<Invoice>.new(Plan { by, spread_of: "amount", capacity: 10, seed: 1 })
  for amount in [Usd(-5), 99.99, 100, 499.99, 1_000_000] { sampler.add(Invoice { amount }) }
  expect sampler.strata().map(stratum => (stratum.name, stratum.labels, stratum.seen)) == [
    ("amount < 100.00", [:band(0)], 2),
    ("100.00 <= amount < 500.00", [:band(1)], 2),
    ("2000.00 <= amount", [:band(3)], 1),
  ]
}

fn audited(
  payments: [Payment],
  by: [By],
  key_items: KeyItems,
  capacity: Capacity,
  seed: Int,
) -> Sampler<Payment> {
  var sampler = Sampler<Payment>.new(Plan { by, spread_of: "amount", capacity, seed, key_items })
  for id, payment in payments { sampler.add(Payment { ..payment, id }) }
  sampler
}

// Strata by region, and key items from 1,000 up.
fn by_region(payments: [Payment], capacity: Capacity, seed: Int = 1) -> Sampler<Payment> {
  audited(payments, [:value("region")], KeyItems { field: "amount", high: "1000" }, capacity, seed)
}

fn one_to(last: Size, region: Str) -> List<Payment> {
  List.filled_by(last, at => Payment { region, amount: at + 1 })
}

fn thousands(count: Size) -> List<Payment> {
  List.filled(count, Payment { region: "sales", amount: 1000 })
}

fn summary(sampler: Sampler<Payment>) -> List<Text> {
  sampler.strata().map(stratum => "{stratum.name}: {stratum.slots} of {stratum.seen}")
}

test "records at or beyond either limit are all taken, and the others share what's left" {
  payments =
    one_to(500, "a") + [1000, 5000, -1000, -999, 999].map(amount => Payment { region: "a", amount })
  sampler =
    audited(payments, [], KeyItems { field: "amount", low: "-1000", high: "1000" }, 20, each(1..=3))
  expect summary(sampler) == ["all other records: 17 of 502", "key items: 3 of 3"]
  expect sampler.strata().map(stratum => stratum.labels) == [[], [:key_item]]
  expect sampler.sample()[17..].map(entry => (entry.record.amount, entry.weight))
    == [(1000, 1.0), (5000, 1.0), (-1000, 1.0)]
  expect sampler.seen_in([:key_item]) == 3 and (sampler.strata()[1].spread - 2494.438).abs() < 0.001
}

test "key items come off the shares by size, whether they're first or last" {
  seed = each(1..=3)
  expect summary(by_region(rising + fees, 30, seed))
    == ["region = sales: 22 of 100", "region = fees: 8 of 100"]
  others: List<Text> = ["region = sales: 15 of 100", "region = fees: 5 of 100"]
  expect summary(by_region(rising + fees + thousands(10), 30, seed))
    == others + ["key items: 10 of 10"]
  expect summary(by_region(thousands(10) + rising + fees, 30, seed))
    == ["key items: 10 of 10"] + others
}

test "with more strata than slots, the key items count as one stratum" {
  sampler = by_region(one_to(1, "a") + one_to(1, "b") + thousands(each(1, 4)), 2)
  expect sampler.strata().map(stratum => stratum.slots) == [1, 1, 0]
  expect sampler.strata()[2].name == "key items" and sampler.strata()[2].seen == sampler.seen() - 2
  expect sampler.sample() fails TooManyStrata { strata: 3, capacity: 2 }
}

const skewed = List.filled_by(10_000, at => Payment {
  region: "a",
  amount: 1_000_000 / (1 + 7919 * at % 10_000),
})

test "an audit has bands at its own edges, and every large amount" {
  by: List<By> = [:edges("amount", ["200", "1000", "5000"])]
  sampler = audited(skewed, by, KeyItems { field: "amount", high: "50000" }, 100, each(1..=3))
  expect summary(sampler).sorted() == [
    "1000 <= amount < 5000: 13 of 800",
    "200 <= amount < 1000: 17 of 4000",
    "5000 <= amount: 29 of 180",
    "amount < 200: 21 of 5000",
    "key items: 20 of 20",
  ]
}

const just_fitting = one_to(10, "a") + one_to(10, "b") + thousands(3)

test "the whole sample can be had while every key item fits, and fails from then on" {
  var sampler = by_region(just_fitting, 5, each(1..=3))
  expect sampler.strata().map(stratum => stratum.slots) == [1, 1, 3]
  expect sampler.sample().map(entry => entry.weight) == [10.0, 10.0, 1.0, 1.0, 1.0]

  sampler.add(Payment { region: "a", amount: 1000 })
  expect sampler.strata().map(stratum => stratum.slots) == [1, 1, 3]
  expect sampler.sample() fails TooManyKeyItems { key_items: 4, capacity: 5, needed: 6 }
  expect "{TooManyKeyItems { key_items: 4, capacity: 5, needed: 6 }}"
    == "a capacity of 5 is too small for 4 key items: it would take 6"

  sampler.add(Payment { region: "b", amount: 7 })
  expect summary(sampler) == ["region = a: 1 of 10", "region = b: 1 of 11", "key items: 3 of 4"]
  expect sampler.sample() fails TooManyKeyItems { key_items: 4, capacity: 5, needed: 6 }
}

test "a new stratum takes a key item's slot if no other has more than one" {
  sampler = by_region(just_fitting + one_to(1, "c"), 5, each(1..=3))
  expect summary(sampler)[2] == "key items: 2 of 3" and sampler.strata()[2].weight() == 1.5
  expect sampler.sample() fails TooManyKeyItems { key_items: 3, capacity: 5, needed: 6 }
}

test "over many seeds, key items that don't all fit are sampled equally often" {
  runs = 2000
  var times_sampled = List.filled(4, 0)
  for seed in 0..runs {
    for payment in by_region(just_fitting + thousands(1), 5, seed).strata()[2].records {
      times_sampled[payment.id - 20] += 1
    }
  }

  for times in times_sampled {
    expect (F64(times) - F64(runs) * 0.75).abs() < 4.5 * (F64(runs) * 0.75 * 0.25).sqrt()
  }
}

test "after any record, the sample has every key item or says what it would take" (
  rows: List<(Region, Bool)>,
  seed: Int,
) {
  capacity = each(1, 2, 3, 4, 7, 20)
  var sampler = by_region([], capacity, seed), large = List<Payment>(), regions = Set<Region>()
  for id, (region, is_large) in rows {
    payment = Payment { region: region.name, amount: id % 7 + if is_large { 1000 } else { 0 }, id }
    sampler.add(payment)
    if is_large { large.push(payment) } else { regions.add(region) }
    expect sampler.strata().sum(stratum => stratum.slots) == capacity

    strata = regions.size + min(large.size, 1)
    needed = regions.size + large.size
    if strata > capacity {
      expect sampler.sample() fails TooManyStrata { strata, capacity }
    } else if needed > capacity {
      expect sampler.sample() fails TooManyKeyItems { key_items: large.size, capacity, needed }
    } else {
      expect sampler.sample().filter(entry => entry.record.amount >= 1000)
        == large.map(record => Weighted { record, weight: 1.0 })
    }
  }
}

// A fifth of these are key items. The others are in 7 regions, whose sizes and spreads differ.
const uneven = List.filled_by(60, at => Payment {
  region: "{at * at % 13}",
  amount: if at % 5 == 4 { 1000 + at } else { at % 7 * (at * at % 13) },
})

// These are the records that were sampled before a plan could have a least. The capacities run
// from too few for the key items to enough for half shares.
test "a seed gives the sample that it always has, with key items" {
  (capacity, ids) = each(
    (12, "26 1 15 36 29 54 14 49 24 31 33 30"),
    (22, "0 40 2 42 10 4 9 14 19 24 29 34 39 44 49 54 59 5 47 45 32 48"),
    (
      32,
      "13 27 40 50 11 3 36 4 9 14 19 24 29 34 39 44 49 54 59 5 57 18 21 31 47 6 58 46 45 33 17 35",
    ),
  )

  records = by_region(uneven, capacity).strata().flat_map(stratum => stratum.records)
  expect records.map(payment => "{payment.id}").join(" ") == ids
}

fn with_least(payments: [Payment], plan: Plan, least: Least) -> Sampler<Payment> {
  var sampler = Sampler<Payment>.new(Plan { ..plan, least })
  for id, payment in payments { sampler.add(Payment { ..payment, id }) }
  sampler
}

fn regions_plan(capacity: Capacity, seed: Int = 1) -> Plan {
  Plan { by: [:value("region")], spread_of: "amount", capacity, seed }
}

fn shortfalls(sampler: Sampler<Payment>) -> List<Size> {
  sampler.strata().map(stratum => stratum.short)
}

test "a least that's over the capacity is accepted, and the stratum says how short it is" {
  plan = Plan { by: [], spread_of: "amount", capacity: 3, seed: each(1..=3) }
  (seen, sampled, short) = each((2, 2, 0), (4, 3, 1), (10, 3, 2))
  sampler = with_least(one_to(seen, "a"), plan, 5)
  expect sampler.strata().map(stratum => (stratum.records.size, stratum.short))
    == [(sampled, short)]
  expect sampler.sample().map(entry => entry.record) == sampler.strata()[0].records
  expect shortfalls(with_least(one_to(seen, "a"), plan, Int.max_value())) == [seen - sampled]
}

test "the key items, and a stratum that has no slot, can be short too" {
  plan = Plan { ..regions_plan(2), key_items: KeyItems { field: "amount", high: "1000" } }
  payments = thousands(4) + one_to(2, "a") + one_to(9, "b")
  expect shortfalls(with_least(payments, plan, 3)) == [2, 1, 3]
  expect shortfalls(with_least(payments, plan, 1)) == [0, 0, 1]
}

expect Least.of(0) is none and Least.of(1) == 1 and regions_plan(1).least == 1

test "a stratum with no spread has the least, whether it comes first or last" {
  plan = regions_plan(40, each(1..=3))
  sales = one_to(1000, "sales")
  payments = each(sales + fees[..20], fees[..20] + sales)
  expect summary(with_least(payments, plan, plan.least)).sorted()
    == ["region = fees: 1 of 20", "region = sales: 39 of 1000"]

  sampler = with_least(payments, plan, 5)
  expect summary(sampler).sorted() == ["region = fees: 5 of 20", "region = sales: 35 of 1000"]
  expect sampler.sample().count(entry => entry.record.region == "fees" and entry.weight == 4.0) == 5
  expect shortfalls(sampler) == [0, 0]
}

test "a stratum that has seen fewer than the least has them all" {
  sampler = with_least(one_to(1000, "sales") + fees[..3], regions_plan(40, each(1..=3)), 5)
  expect summary(sampler) == ["region = sales: 37 of 1000", "region = fees: 3 of 3"]
  expect sampler.sample()[37..].map(entry => (entry.record.id, entry.weight))
    == [(1000, 1.0), (1001, 1.0), (1002, 1.0)]
  expect shortfalls(sampler) == [0, 0]
}

test "key items take their slots from a stratum that has more than the least" {
  key_items = KeyItems { field: "amount", high: "5000" }
  large = List.filled(6, Payment { region: "sales", amount: 5000 })
  plan = Plan { ..regions_plan(40, each(1..=3)), key_items }
  sampler = with_least(one_to(1000, "sales") + fees[..20] + large, plan, 5)
  expect summary(sampler)
    == ["region = sales: 29 of 1000", "region = fees: 5 of 20", "key items: 6 of 6"]
  expect shortfalls(sampler) == [0, 0, 0]
}

test "the least holds with no field to measure" {
  plan = Plan { ..regions_plan(50, each(1..=3)), spread_of: none }
  (least, slots) = each((1, [46, 3, 1]), (4, [42, 4, 4]))
  sampler = with_least(one_to(900, "a") + one_to(80, "b") + one_to(20, "c"), plan, least)
  expect sampler.strata().map(stratum => stratum.slots) == slots
  expect shortfalls(sampler) == [0, 0, 0]
}

test "an audit's smallest band is brought up to the least" {
  plan = Plan {
    ..regions_plan(100, each(1..=3)),
    by: [:edges("amount", ["200", "1000", "5000", "20000"])],
    key_items: KeyItems { field: "amount", high: "50000" },
  }

  (least, slots) = each((plan.least, [21, 20, 19, 14, 6]), (10, [21, 18, 18, 13, 10]))
  sampler = with_least(skewed, plan, least)
  expect summary(sampler).sorted() == [
    "1000 <= amount < 5000: {slots[2]} of 800",
    "200 <= amount < 1000: {slots[1]} of 4000",
    "20000 <= amount: {slots[4]} of 30",
    "5000 <= amount < 20000: {slots[3]} of 150",
    "amount < 200: {slots[0]} of 5000",
    "key items: 20 of 20",
  ]

  expect shortfalls(sampler) == [0; 6]
}

// So many regions, each with the amounts from 1 to `size`.
fn small_regions(count: Size, size: Size) -> List<Payment> {
  List.filled_by(count, at => one_to(size, "{at}")).flat_map(region => region)
}

test "half a share by size comes before the least, if there aren't slots for both" {
  sampler = with_least(one_to(1000, "a") + small_regions(7, 5), regions_plan(40), 5)
  expect sampler.strata()[0].slots == 20 and shortfalls(sampler).sum() == 15
  expect sampler.strata()[1..].all(stratum => stratum.slots + stratum.short == 5)
}

test "half a share comes before the least even if the strata are over half as many as the slots" {
  (singles, first, last) = each((8, 10, 2), (9, 10, 1))
  payments = one_to(1000, "a") + small_regions(singles, 1) + one_to(3, "b")
  expect with_least(payments, regions_plan(20), 3).strata().map(stratum => stratum.slots)
    == [first] + List.filled(singles, 1) + [last]
}

// Half of a's share is 9.8 before its last records come. If it had been left 9 slots then, it
// couldn't fairly have had a tenth in time.
test "room allows for half a share rounded up, since the stratum may go on growing" {
  var sampler = with_least(one_to(100, "a") + small_regions(4, 26), regions_plan(40), 8)
  for payment in one_to(5, "a") { sampler.add(payment) }
  expect sampler.strata()[0].slots == 40 * 105 / (2 * 209)
}

test "a stratum that was left short doesn't get its records back when there's room again" {
  var sampler = with_least(one_to(1000, "a") + small_regions(5, 5), regions_plan(40), 5)
  expect shortfalls(sampler) == [0, 1, 1, 1, 1, 1]

  // The two large strata now need 10 slots each, and the four small ones 5. Only the one that gets
  // more records can make up its shortfall.
  for payment in one_to(1000, "0") { sampler.add(payment) }
  expect shortfalls(sampler) == [0, 0, 1, 1, 1, 1]
}

test "over many seeds, each record of a stratum that's kept at the least is sampled equally often" {
  runs = 2000
  var times_sampled = List.filled(120, 0)
  for seed in 0..runs {
    for entry in with_least(rising + fees[..20], regions_plan(20, seed), 5).sample() {
      times_sampled[entry.record.id] += 1
    }
  }

  for id, times in times_sampled {
    chance = if id < 100 { 0.15 } else { 0.25 }
    expect (F64(times) - F64(runs) * chance).abs()
      < 4.5 * (F64(runs) * chance * (1.0 - chance)).sqrt()
  }
}

// These are the records, besides the key items, that were sampled before a shortfall was shared.
test "with room for the least, a seed gives the sample that it always has" {
  (least, capacity, ids) = each(
    (2, 32, "0 13 40 12 50 11 42 36 5 47 18 57 31 46 58 45 32 33 17 35"),
    (3, 38, "52 13 26 1 40 38 41 11 37 3 55 16 5 57 18 21 31 47 6 7 58 32 33 48 22 35"),
  )

  plan = Plan { ..regions_plan(capacity), key_items: KeyItems { field: "amount", high: "1000" } }
  sample = with_least(uneven, plan, least).sample().filter(entry => entry.record.amount < 1000)
  expect sample.map(entry => "{entry.record.id}").join(" ") == ids
}

// So many regions of five 25s each, and then one that has nearly all the records.
fn small_and_main(small: Size) -> List<Payment> {
  List.filled_by(5 * small, at => Payment { region: "{at / 5}", amount: 25 })
    + List.filled_by(50_000, at => Payment { region: "main", amount: 7919 * at % 1000 })
}

test "the main stratum isn't given up for the least, however many small ones there are" {
  (small, main_slots) = each((50, 50), (60, 40))
  sampler = with_least(small_and_main(small), regions_plan(100, each(1, 2)), 5)
  expect slots_of(sampler) == List.filled(small, 1) + [main_slots]
  expect shortfalls(sampler) == List.filled(small, Size(4)) + [0]
}

fn slots_of(sampler: Sampler<Payment>) -> List<Int> {
  sampler.strata().map(stratum => stratum.slots)
}

test "without room, the strata share the shortfall" {
  payments = one_to(100, "a") + one_to(100, "b") + fees
  sampler = with_least(payments, regions_plan(12, each(1..=3)), 5)
  expect slots_of(sampler) == [4, 4, 4] and shortfalls(sampler) == [1, 1, 1]
}

test "a least that's too large doesn't leave a stratum fewer than one that just fits" {
  plan = regions_plan(40, each(1..=3))
  payments = one_to(1000, "sales") + fees[..20]
  expect slots_of(with_least(payments, plan, each(20, 40, Int.max_value()))) == [20, 20]
  expect shortfalls(with_least(payments, plan, 40)) == [20, 0]

  large = List.filled(6, Payment { region: "sales", amount: 5000 })
  key_items = KeyItems { field: "amount", high: "5000" }
  expect slots_of(with_least(payments + large, Plan { ..plan, key_items }, 40)) == [17, 17, 6]
}

test "an audit with too many strata for the least leaves none with one record" {
  payments = List.filled_by(50_000, at => Payment {
    region: "{(at + at / 10_000) % 7}",
    amount: 1_000_000 / (1 + 7919 * at % 10_000),
  })

  by: List<By> = [:value("region"), :edges("amount", ["1000", "5000", "20000", "50000"])]
  sampler = with_least(payments, Plan { ..regions_plan(200, each(1, 2)), by }, 5)
  expect slots_of(sampler).sorted() == List.filled(3, 3) + List.filled(25, 4) + List.filled(7, 13)
  expect sampler.strata().all(stratum => (stratum.slots == 13) == (stratum.labels[1] == :band(0)))
  expect shortfalls(sampler).sum() == 31
}
