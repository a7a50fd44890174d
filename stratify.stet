// Keeps a fair sample from each group in a stream of records, without knowing the groups in advance
// or holding the stream. The groups, or strata, come from fields of the caller's own record type,
// and share a fixed number of slots by Neyman allocation.

pub module

import random { Rng }
import ./src/bands
import ./src/fields
import ./src/grouping { Grouping }
import ./src/neyman { Spread }
import ./src/pool { Pool }

// How a field divides the records: `:value("region")` makes a group for each value,
// `:bands("amount", 4)` cuts the range that the field's type declares into four equal bands, and
// `:edges("amount", ["100", "499.99"])` cuts any number into three bands at those edges.
pub type By = grouping.By

// Which records are always taken, as in `KeyItems { field: "amount", low: "-5000", high: "5000" }`.
// Those are at or beyond a limit, and either limit may be left out.
pub type KeyItems = grouping.KeyItems

// Where a record falls on one field: `:value(text)`, `:band(n)` counting from 0, or `:missing`. A
// key item has just the label `:key_item`.
pub type Label = grouping.Label

// Why a field can't be used as the plan asks.
pub type FieldError = grouping.FieldError

// A `data` record needs nothing. One that's declared with `type` has private fields, and has to
// allow them to be read, with the line `pub Invoice is stratify.Readable { may read }`.
pub trait Readable = fields.Readable

// Every type meets this. A generic record's line has to ask it of its type parameters, and a
// private variant in a `pub data` record needs the line `pub Region is stratify.FieldType`.
pub trait FieldType = fields.FieldType

// Each of these is at least 1.
pub type Capacity = pool.Capacity
pub type Least = pool.Least
pub type BandCount = bands.BandCount

pub data Plan {
  // There's a stratum for each combination of these that appears.
  by: List<By>,
  // The numeric field whose total or mean you want to estimate. Strata get slots in proportion to
  // their size times its spread, or with none, to their size alone. Either way, each keeps half
  // its share by size while the strata are at most half as many as the slots.
  spread_of: Text?,
  // How many records the sample has, over all strata.
  capacity: Capacity,
  // The same plan and stream always give the same sample.
  seed: Int,
  // These records form a stratum of their own, and each takes a slot while there's room.
  key_items: KeyItems? = none,
  // Where there's room, each stratum's sample has this many records, or all if it has seen fewer.
  least: Least = 1,
}

pub data Stratum<R: Owned> {
  // One for each of the plan's `by`, or `[:key_item]` for the key items.
  labels: List<Label>,
  // The labels in words, such as "region = north, 0 <= amount <= 249".
  name: Text,
  seen: Size,
  // The standard deviation of the plan's `spread_of`, over all the records seen here.
  spread: F64,
  // This stratum's part of the capacity. Until the sampler is full, the first has the empty slots.
  slots: Int,
  // Their order isn't random, so the first few aren't a fair sample by themselves.
  records: List<R>,
  // How many more records it would take to have the plan's least, or all of them if that's fewer.
  short: Size = 0,
}

// How many records each sampled one stands for, or none if the stratum has no slot.
pub fn Stratum.weight(self) -> F64? {
  claim (result is none) == @records.is_empty()
  claim if result is some(weight) { identical(weight, F64(@seen) / F64(@records.size)) }

  if @records.is_empty() { none } else { F64(@seen) / F64(@records.size) }
}

pub data Weighted<R: Owned> { record: R, weight: F64 }

// A stratum's records, which share all that it has seen equally between them.
pub spec fn Stratum.weighted<R: Owned + Copy>(self) -> [Weighted<R>] {
  @records.map(record => Weighted { record, weight: F64(@seen) / F64(@records.size) })
}

// Some strata have no slot, so the sample doesn't stand for the whole stream.
pub data TooManyStrata { strata: Size, capacity: Capacity }

TooManyStrata is Shown {
  fn text(self) -> Text {
    "a capacity of {@capacity} is too small for {@strata} strata"
  }
}

// Some key items aren't in the sample. A capacity of `needed` would have held them all, with a slot
// for each other stratum.
pub data TooManyKeyItems { key_items: Size, capacity: Capacity, needed: Int }

TooManyKeyItems is Shown {
  fn text(self) -> Text {
    "a capacity of {@capacity} is too small for {@key_items} key items: it would take {@needed}"
  }
}

// `names` has the strata in the same order as the pool.
pub type Sampler<R: Owned> {
  grouping: Grouping<R>,
  names: Map<List<Label>, Text>,
  pool: Pool<R>,
  rng: Rng,
}
  claim @names.size == @pool.strata.size
  claim @pool.key == @names.position([:key_item])

pub fn Sampler.new<R: Owned + Readable>(plan: Plan) -> Sampler<R> fails FieldError {
  claim if succeeds { result.capacity() == plan.capacity and result.seen() == 0 }
  claim if succeeds { result.least() == plan.least and result.none_is_short() }

  Sampler {
    grouping: Grouping<R>.new(plan.by, plan.spread_of, plan.key_items),
    names: Map(),
    pool: Pool.new(plan.capacity, plan.least),
    rng: random.new(plan.seed),
  }
}

pub fn Sampler.capacity(self) -> Capacity { @pool.capacity }

// How many records have been added.
pub fn Sampler.seen(self) -> Size { @pool.seen }

// How many records have been added to the stratum that has these labels.
pub fn Sampler.seen_in(self, labels: [Label]) -> Size {
  if @names.position(labels) is some(at) { @pool.strata[at].seen() } else { 0 }
}

// How many strata there are besides the key items'.
spec fn Sampler.other_strata(self) -> Int { @names.size - Int(@seen_in([:key_item]) > 0) }

// Whether there's room for every key item and a record of each other stratum.
pub spec fn Sampler.key_items_fit(self) -> Bool {
  @seen_in([:key_item]) + @other_strata() <= @capacity()
}

pub spec fn Sampler.least(self) -> Least { @pool.least }

// Whether there's room for the least just now, as src/proofs/room.stet defines that.
pub spec fn Sampler.has_room(self) -> Bool { @pool.has_room() }

pub spec fn Sampler.none_is_short(self) -> Bool { @pool.none_is_short() }

spec fn Sampler.spread_in(self, labels: [Label]) -> Spread {
  if @names.position(labels) is some(at) { @pool.strata[at].spread } else { Spread.new() }
}

// How many times the stratum that has these labels holds a record, and so could report it.
pub spec fn Sampler.copies_in(self, labels: [Label], record: R) -> Int {
  if @names.position(labels) is some(at) { @pool.strata[at].reservoir.copies_of(record) } else { 0 }
}

// The labels of the stratum that a record belongs to, whether or not it has been added.
pub fn Sampler.labels_of<R: Owned + Readable>(self, record: R) -> List<Label> {
  @grouping.labels(record)
}

pub fn Sampler.add<R: Owned + Readable>(edit self, take record: R) {
  spec own_labels = (old self).labels_of(old record)
  spec measured = (old @grouping).measurement(old record)

  claim @seen() == (old self).seen() + 1 and @capacity() == (old self).capacity()
  claim every other: List<Label> {
    @seen_in(other) == (old self).seen_in(other) + if other == own_labels { 1 } else { 0 }
  }

  claim every other: List<Label> {
    identical(
      @spread_in(other),
      (old self).spread_in(other).including(if other == own_labels { measured } else { none }),
    )
  }

  claim identical(@grouping, old @grouping) and @least() == (old self).least()
  claim if (old self).none_is_short() and @has_room() { @none_is_short() }
  claim every labels: List<Label> {
    every other: R {
      @copies_in(labels, other)
        <= (old self).copies_in(labels, other)
          + Int(labels == own_labels and identical(other, record))
    }
  }

  claim if @key_items_fit() {
    (old self).key_items_fit() and every other: R {
      @copies_in([:key_item], other)
        == (old self).copies_in([:key_item], other)
          + Int(own_labels == [:key_item] and identical(other, record))
    }
  }

  labels = @labels_of(record)
  measurement = @grouping.measurement(record)
  position = @names.position(labels) else @names.size
  if position == @names.size { @names[labels] = @grouping.describe(labels) }
  @pool.add(position, labels is [:key_item], record, measurement, edit @rng)
}

// Returns each stratum with its sample so far, in the order that they appeared. It can be called at
// any point in the stream, and has no effect on later samples.
pub fn Sampler.strata<R: Owned + Copy>(self) -> List<Stratum<R>> {
  spec key_items = @seen_in([:key_item])
  spec others = @other_strata()

  claim result.size == @names.size and result.sum(stratum => stratum.seen) == @seen()
  claim every stratum in result { stratum.seen == @seen_in(stratum.labels) }
  claim every stratum in result {
    identical(stratum.spread, @spread_in(stratum.labels).deviation)
  }

  claim result.sum(stratum => stratum.records.size) == min(@seen(), @capacity())
  claim if @seen() > 0 { result.sum(stratum => stratum.slots) == @capacity() }
  claim every at, stratum in result { stratum.records.is_empty() == (at >= @capacity()) }
  claim every stratum in result {
    stratum.records.size <= stratum.slots
      and (@seen() < @capacity() or stratum.records.size == stratum.slots)
  }

  // While they fit, every key item is sampled.
  claim if @key_items_fit() {
    (key_items == 0 or any stratum in result { stratum.labels == [:key_item] })
      and every stratum in result {
        if stratum.labels == [:key_item] {
          stratum.records.size == stratum.seen and every record: R {
            stratum.records.count_of(record) == @copies_in([:key_item], record)
          }
        }
      }
  }

  // However another stratum starts, it has at least half its share by size, rounded down.
  claim if @seen() >= @capacity() and 2 * others <= @capacity() - key_items {
    every stratum in result {
      stratum.labels == [:key_item]
        or stratum.records.size
          >= (@capacity() - key_items) * stratum.seen / (2 * (@seen() - key_items))
    }
  }

  claim every stratum in result {
    stratum.short == max(min(@least(), stratum.seen) - stratum.records.size, 0)
  }

  // With slots for twice the least of each other stratum, there has always been room.
  claim if @none_is_short() or 2 * @least() * others <= @capacity() - key_items {
    every stratum in result { stratum.short == 0 }
  }

  claim result.all_distinct(stratum => stratum.labels)
  claim every stratum in result {
    every record: R {
      stratum.records.count_of(record) <= @copies_in(stratum.labels, record)
    }
  }

  prove every at in 0..@pool.strata.size {
    if @seen() >= @capacity() and 2 * others <= @capacity() - key_items and @pool.key != at {
      @pool.strata[at].size()
        >= (@capacity() - key_items) * @pool.strata[at].seen() / (2 * (@seen() - key_items))
    }
  } by {
    pool.has_half_share(@pool, at)
  }

  empty_slots = max(@capacity() - @seen(), 0)
  var rng = copy @rng, strata = List<Stratum<R>>()
  for at, stratum in @pool.strata {
    invariant strata.sum(done => done.slots)
      == strata.sum(done => done.records.size) + if at > 0 { empty_slots } else { 0 }

    strata.push(Stratum {
      labels: @names.key_at(at),
      name: @names.value_at(at),
      seen: stratum.seen(),
      spread: stratum.spread.deviation,
      slots: stratum.size() + if at == 0 { empty_slots } else { 0 },
      records: stratum.reservoir.sample(edit rng),
      short: max(min(@pool.least, stratum.seen()) - stratum.size(), 0),
    })
  }

  strata
}

// Returns the same records as `strata`, in one list, each with its weight. The sum of `weight`
// times a field is an unbiased estimate of that field's total. It fails if a stratum has no slot,
// since that estimate would silently leave the stratum out. It also fails once a key item has been
// left out.
pub fn Sampler.sample<R: Owned + Copy>(self) -> List<Weighted<R>>
    fails TooManyStrata | TooManyKeyItems {
  spec key_items = @seen_in([:key_item])

  claim succeeds == @key_items_fit()
  claim if @names.size > @capacity() {
    fails TooManyStrata(error) and error.strata == @names.size and error.capacity == @capacity()
  } else if fails {
    fails TooManyKeyItems(error)
      and error.key_items == key_items
      and error.capacity == @capacity()
      and error.needed == key_items + @other_strata()
  }

  claim if succeeds { result.size == min(@seen(), @capacity()) }

  claim if succeeds {
    identical(result, @strata().flat_map(stratum => stratum.weighted()))
  }

  needed = @pool.key_items + pool.other_strata(@names.size, @pool.key)
  if @names.size <= @capacity() < needed {
    fail TooManyKeyItems { key_items: @pool.key_items, capacity: @capacity(), needed }
  }

  var sample = List<Weighted<R>>()
  spec strata = @strata()
  for at, stratum in take @strata() {
    invariant identical(sample, strata[..at].flat_map(done => done.weighted()))

    spec before = sample
    weight = stratum.weight() else fail TooManyStrata { strata: @names.size, capacity: @capacity() }
    for place, record in take stratum.records {
      invariant identical(sample, before + strata[at].weighted()[..place])

      sample.push(Weighted { record, weight })
    }
  }

  sample
}
