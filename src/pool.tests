import random
import ./outcomes { EveryOutcome }

data Arrival { stratum: Size, measurement: F64, is_key: Bool = false }

// Each record is its own place in the stream.
fn fill(capacity: Capacity, stream: [Arrival], edit dice: any Dice, least: Least = 1) -> Pool<Int> {
  var pool = Pool<Int>.new(capacity, least)
  for id, arrival in stream {
    pool.add(arrival.stratum, arrival.is_key, id, arrival.measurement, edit dice)
  }

  pool
}

fn sizes_after(
  capacity: Capacity,
  stream: [Arrival],
  seed: Int = 1,
  least: Least = 1,
) -> List<Int> {
  var rng = random.new(seed)
  fill(capacity, stream, edit rng, least).strata.map(stratum => Int(stratum.size()))
}

// Reads a stream such as "a1 b5", where a letter is a stratum and a number is a measurement. A
// capital letter is the key items' stratum.
fn stream_of(text: Str) -> List<Arrival> {
  text.words().map(word => Arrival {
    stratum: Int(word[0].lower_ascii()) - Int('a'),
    measurement: word[1..].to_float() else panic("a number"),
    is_key: word[0] is 'A'..='Z',
  })
}

// Numbers the strata in the order that they appear, as a pool requires.
fn numbered(pairs: [(u8, i8)], strata: Int) -> List<Arrival> {
  var order = Map<Int, Bool>()
  pairs.map(((name, value)) => Arrival {
    stratum: order.position_or_insert(Int(name) % strata, true),
    measurement: F64(value),
  })
}

test "a new stratum takes its slot from the stratum with the least to lose" {
  expect sizes_after(6, stream_of("a0 a1 a2 b0 b10 b20 c5")) == [2, 3, 1]
  expect sizes_after(6, stream_of("a0 a10 a20 b0 b1 b2 c5")) == [3, 2, 1]
  expect sizes_after(6, stream_of("a0 a1 a2 a3 b0 b100 c5 d5")) == [2, 2, 1, 1]
}

test "of two strata that would lose the same, the later one gives up the slot" {
  expect sizes_after(6, stream_of("a0 a1 a2 b0 b1 b2 c5")) == [3, 2, 1]
}

test "with more strata than slots, those that came first keep one each" {
  expect sizes_after(2, stream_of("a0 a9 b0 c0 c50 c99 d1 a4 c7")) == [1, 1, 0, 0]
}

test "every record has the same chance as the rest of its stratum, through every reallocation" {
  (capacity, text) = each(
    (3, "a0 a9 a3 a7 b0 b90 c1 a2 b5"),       // Two strata appear, and the first shrinks for each.
    (4, "a0 a1 a0 b0 b0 b50 b99 b0 b99 b0"),  // The second is evicted, and then outgrows the first.
    (4, "a5 a5 b0 b1 b2 a5 a90 a0 a99 b1 c3"),
    (2, "a0 a1 a2 b0 c0 c1 b1 a3"),        // The third never gets a slot.
    (4, "a0 a9 a3 a7 B5 a2 B5 a4 a1"),     // Key items take the first's slots.
    (4, "A0 A1 b0 b5 A2 A3 b1 A4 c0 A5"),  // They outgrow the room, and then a stratum appears.
  )

  stream = stream_of(text)
  least = each(1, 2)
  var dice = EveryOutcome.new(), chances = List.filled(stream.size, 0.0)
  loop {
    pool = fill(capacity, stream, edit dice, least)
    sampled = pool.strata.flat_map(stratum => stratum.reservoir.sample(edit dice))
    for id in sampled { chances[id] += dice.likelihood }
    if not dice.advance() { break }
  }

  sizes = sizes_after(capacity, stream, least: least)
  for id, arrival in stream {
    seen = stream.count(other => other.stratum == arrival.stratum)
    expect (chances[id] - F64(sizes[arrival.stratum]) / F64(seen)).abs() < 1e-10
  }
}

test "the dice have no say in the reservoirs' sizes" (pairs: List<(u8, i8)>, seed: Int) {
  stream = numbered(pairs, 4)
  (capacity, least) = (each(1, 3, 7), each(1, 2))
  expect sizes_after(capacity, stream, seed, least) == sizes_after(capacity, stream, 1, least)
}

// The textbook's variance of an estimated total, less a term that no allocation changes.
fn variance(stream: [Arrival], sizes: [Int]) -> F64 {
  var total = 0.0
  for position, size in sizes {
    values = stream.filter(arrival => arrival.stratum == position).map(a => a.measurement)
    mean = values.sum() / F64(values.size)
    total += F64(values.size) * values.sum(value => (value - mean) * (value - mean)) / F64(size)
  }

  total
}

test "no other spare slot would make room for a new stratum with less variance" (seed: Int) {
  var rng = random.new(seed), pairs = List<(u8, i8)>()
  for _ in 0..100 {
    name = rng.below(4)
    pairs.push((u8(name), i8(rng.below(10 + 30 * name))))
  }

  before = numbered(pairs, 4)
  old_sizes = sizes_after(20, before)
  stream = before + [Arrival { stratum: old_sizes.size, measurement: 0.0 }]
  sizes = sizes_after(20, stream)
  expect sizes.sum() == 20 and sizes.last() == 1
  for donor, size in old_sizes {
    seen = stream.count(arrival => arrival.stratum == donor)
    if size == 1 or 2 * (size - 1) * stream.size < 20 * seen {
      expect sizes[donor] == size
      continue
    }

    var other = old_sizes + [1]
    other[donor] -= 1
    expect variance(stream, sizes) <= variance(stream, other) * (1.0 + 1e-12)
  }
}

// The strata's sizes are as 5 : 3 : 2.
fn three_strata(spreads: [Int], is_mixed: Bool) -> List<Arrival> {
  var rng = random.new(7), pairs = List<(u8, i8)>()
  for name, count in [10_000, 6_000, 4_000] {
    spread = spreads[name]
    for at in 0..count {
      pairs.push((u8(name), i8(if at % 2 == 0 { spread } else { -spread })))
    }
  }

  if is_mixed { rng.shuffle(edit pairs) }
  numbered(pairs, 3)
}

test "a long stream ends near Neyman's shares, even if each stratum comes after the last" {
  sizes = sizes_after(200, three_strata([6, 8, 23], each(false, true))).sorted()
  for at, share in [48, 60, 92] { expect (sizes[at] - share).abs() <= 1 }
}

// Neyman's shares would be 20, 60 and 120.
test "a stratum with little spread keeps half its share by size, and the others divide the rest" {
  sizes = sizes_after(200, three_strata([1, 5, 15], each(false, true))).sorted()
  for at, share in [50, 50, 100] { expect (sizes[at] - share).abs() <= 1 }
}

test "exactly half its share by size is enough for a stratum to be left with" {
  // Half of the flat stratum's share is 1 in the first stream, and 6 / 5 in the second.
  expect sizes_after(4, stream_of("a0 a0 a0 b0 b9 b0")) == [1, 3]
  expect sizes_after(4, stream_of("a0 a0 a0 b0 b9")) == [2, 2]
}

test "if none has a slot to spare, Neyman allocation chooses among those that have several" {
  varied = "a0 a9 b0 b1 ".repeat(20)
  expect sizes_after(6, stream_of("{varied} c0 d0")) == [2, 2, 1, 1]
  expect sizes_after(6, stream_of("{varied} c0 d0 e0")) == [2, 1, 1, 1, 1]
  expect sizes_after(6, stream_of("{"a0 a1 b0 b9 ".repeat(20)} c0 d0 e0")) == [1, 2, 1, 1, 1]
}

test "key items give up a slot only if no other stratum has more than one" {
  expect sizes_after(4, stream_of("a0 a50 a99 B1 B1 B1")) == [1, 3]
  expect sizes_after(4, stream_of("A1 A1 b0 b99 c0")) == [2, 1, 1]
  expect sizes_after(4, stream_of("A1 A1 b0 b99 c0 d0")) == [1, 1, 1, 1]
  expect sizes_after(4, stream_of("A1 A1 A1 A1 A1 {"b0 b99 ".repeat(20)}")) == [3, 1]
}

// A stretch of a stream, in which some strata take turns and their measurements swing by up to
// `swing` times 10 or so. With 0 they're flat, and with so few choices ties are common.
data Stretch { first: Few, others: Few, length: Length, swing: Swing }

type Few = Size where it <= 11
type Length = Size where 1 <= it <= 60
type Swing = Size where it <= 2
type Stretches = List<Stretch> where it.size <= 12
type Slots = Size where 1 <= it <= 60

// A generated stream and its counts. `strata` includes the key items', and `other_strata` doesn't.
data Drawn { arrivals: List<Arrival>, strata: Size, other_strata: Size, key_items: Size }

// The test runs once with no key items, and once with `key` picking which of the first four strata
// is theirs, if the stream has that many.
fn drawn_from(stretches: [Stretch], key: Few) -> Drawn {
  pairs = stretches.flat_map(stretch => List.filled_by(stretch.length, at => {
    (u8(stretch.first + at % (stretch.others + 1)), i8(at % 13 * stretch.swing))
  }))

  key_stratum: Few? = each(none, key % 4)
  arrivals = numbered(pairs, 256)
    .map(arrival => Arrival { ..arrival, is_key: key_stratum == arrival.stratum })
  strata = Set.of(arrivals.map(arrival => arrival.stratum)).size
  key_items = arrivals.count(arrival => arrival.is_key)
  Drawn { arrivals, strata, other_strata: strata - Int(key_items > 0), key_items }
}

test "no stratum ever has less than half its share by size" (
  stretches: Stretches,
  extra: Slots,
  key: Few,
  more: Few,
) {
  drawn = drawn_from(stretches, key)
  capacity = max(2 * drawn.other_strata, 1) + drawn.key_items + each(0, extra)
  var pool = Pool<Int>.new(capacity, each(1, 2 + more)), rng = random.new(1)
  for id, arrival in drawn.arrivals {
    pool.add(arrival.stratum, arrival.is_key, id, arrival.measurement, edit rng)
    if pool.seen < capacity { continue }
    key_items = drawn.arrivals[..id + 1].count(earlier => earlier.is_key)
    for stratum in pool.strata {
      expect stratum.size()
        >= if stratum.is_key {
          key_items
        } else {
          (capacity - key_items) * stratum.seen() / (2 * (pool.seen - key_items))
        }
    }
  }
}

// A slow model of who has the slots. A stratum samples at the rate that its last eviction left it,
// which is `kept` in `out_of`. It takes Neyman's scores as given, since neyman.tests checks those.
data Modeled {
  seen: Size = 0,
  kept: Size = 1,
  out_of: Size = 1,
  spread: Spread = Spread.new(),
  is_key: Bool,
}

fn Modeled.slots(self) -> Size { @seen * @kept / @out_of }

fn add_to_model(edit model: List<Modeled>, capacity: Capacity, least: Least, arrival: Arrival) {
  if arrival.stratum == model.size { model.push(Modeled { is_key: arrival.is_key }) }
  model[arrival.stratum].seen += 1
  model[arrival.stratum].spread = model[arrival.stratum].spread.including(arrival.measurement)
  if model.sum(stratum => stratum.slots()) <= capacity { return }

  key_items = model.sum(stratum => if stratum.is_key { stratum.seen } else { 0 })
  all_seen = model.sum(stratum => stratum.seen)
  with_several = List
    .filled_by(model.size, at => at)
    .filter(at => model[at].slots() > 1 and not model[at].is_key)
  with_spare = with_several.filter(at => {
    share = F64((capacity - key_items) * model[at].seen) / F64(all_seen - key_items)
    F64(model[at].slots() - 1) >= share / 2.0
  })

  most = with_spare.map(at => model[at].slots()).max()
  groups = [
    with_spare.filter(at => model[at].slots() > least),
    with_spare.filter(at => model[at].slots() == most),
  ]

  candidates = groups.first_where(group => not group.is_empty()) else with_several
  cheapest = candidates.min_by(at => {
    loss = loss_of_slot(model[at].seen, model[at].spread.deviation, model[at].slots())
    (loss else panic("it has several slots"), -at)
  })

  last_resort = model.find_where(stratum => stratum.is_key and stratum.slots() > 1)
  edit donor = model[cheapest else last_resort else arrival.stratum]
  donor.kept = donor.slots() - 1
  donor.out_of = donor.seen
}

test "the slots are the model's after every record" (
  stretches: Stretches,
  slots: Slots,
  key: Few,
  more: Few,
) {
  drawn = drawn_from(stretches, key)

  // With few more slots than strata, there are times when none has one to spare.
  capacity = each(slots, drawn.strata + 1 + slots / 10, drawn.key_items + slots)
  least = each(1, 2, 3 + more)
  var pool = Pool<Int>.new(capacity, least), model = List<Modeled>(), rng = random.new(1)
  for id, arrival in drawn.arrivals {
    pool.add(arrival.stratum, arrival.is_key, id, arrival.measurement, edit rng)
    add_to_model(edit model, capacity, least, arrival)
    expect pool.strata.map(stratum => stratum.size()) == model.map(stratum => stratum.slots())
  }
}

// Room as README.md defines it, from the strata's counts alone.
fn is_roomy(strata: [Stratum<Int>], capacity: Capacity, least: Least) -> Bool {
  counts = strata.filter(stratum => not stratum.is_key).map(stratum => Int(stratum.seen()))
  slots = capacity - (strata.sum(stratum => stratum.seen()) - counts.sum())
  slots >= counts.sum(seen => max(min(least, seen), (slots * seen).ceil_div(2 * counts.sum())))
}

test "no stratum is short while there has been room" (
  stretches: Stretches,
  extra: Slots,
  key: Few,
) {
  drawn = drawn_from(stretches, key)
  least = each(1, 2, 5)
  ample = 2 * least * drawn.other_strata + drawn.key_items
  capacity = max(each(extra, least * drawn.other_strata + drawn.key_items + extra / 10, ample), 1)
  var pool = Pool<Int>.new(capacity, least), rng = random.new(1)
  for id, arrival in drawn.arrivals {
    pool.add(arrival.stratum, arrival.is_key, id, arrival.measurement, edit rng)
    if not is_roomy(pool.strata, capacity, least) {
      expect capacity < ample
      return
    }

    expect pool.strata.all(stratum => stratum.size() >= min(least, stratum.seen()))
  }
}

// A slot that a stratum other than the key items' lost when another grew. `slots` is what that left
// it, and `most_elsewhere` is the most that any other had while having one to spare.
data Eviction { slots: Int, has_half_share: Bool, most_elsewhere: Int? }

fn evictions(stream: [Arrival], capacity: Capacity, least: Least) -> List<Eviction> {
  var pool = Pool<Int>.new(capacity, least), rng = random.new(1), found = List<Eviction>()
  for id, arrival in stream {
    before = pool.strata.map(stratum => stratum.size())
    pool.add(arrival.stratum, arrival.is_key, id, arrival.measurement, edit rng)
    for at, size in before {
      loser = pool.strata[at]
      if loser.is_key or loser.size() >= size { continue }
      with_spare = pool.strata.filter(other => {
        other.size() >= 2 and not other.is_key and is_half_share(pool, other, other.size() - 1)
      })

      found.push(Eviction {
        slots: loser.size(),
        has_half_share: is_half_share(pool, loser, loser.size()),
        most_elsewhere: with_spare.map(other => Int(other.size())).max(),
      })
    }
  }

  found
}

fn is_half_share(pool: Pool<Int>, stratum: Stratum<Int>, slots: Int) -> Bool {
  2 * slots * (pool.seen - pool.key_items) >= (pool.capacity - pool.key_items) * stratum.seen()
}

// A large stratum, and then so many small ones that there may not be room for their leasts.
fn crowded(stretches: [Stretch], key: Few) -> Drawn {
  large = Stretch { first: 0, others: 0, length: 60, swing: 1 }
  drawn_from([large] + stretches, key)
}

test "however many strata there are, none goes under half its share while another could give way" (
  stretches: Stretches,
  extra: Slots,
  key: Few,
  more: Few,
) {
  drawn = crowded(stretches, key)
  capacity = each(extra, drawn.strata + 1 + extra / 10, 2 * drawn.strata - 1)
  for eviction in evictions(drawn.arrivals, capacity, each(1, 2, 3 + more)) {
    expect eviction.has_half_share or eviction.most_elsewhere is none
  }
}

test "no stratum is left short while one with more slots could give way" (
  stretches: Stretches,
  extra: Slots,
  key: Few,
  more: Few,
) {
  drawn = crowded(stretches, key)
  least = each(2, 3 + more, 1000)
  for eviction in evictions(drawn.arrivals, each(extra, 3 * drawn.strata + extra / 10), least) {
    if eviction.slots < least and eviction.most_elsewhere is some(most) {
      expect most <= eviction.slots + 1
    }
  }
}
