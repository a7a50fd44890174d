// A list that keeps track of its lowest item as items change, without a pass over them all.

// Items are compared by their keys, which may also say where they are.
pub trait Keyed: Equal + Plain {
  type Key: Equal + Plain
  key(self, position: Size) -> Self.Key uses nothing

  // This has to be transitive, and to hold one way or the other for any two keys.
  is_at_most(first: Self.Key, second: Self.Key) -> Bool uses nothing
}

// The positions form a binary tree, in which 2i + 1 and 2i + 2 are below i. `lowest[i]` is the
// lowest key among i and all that's below it.
pub type MinTree<T: Keyed> { pub readonly items: List<T?>, pub readonly lowest: List<T.Key?> }
  claim @lowest.size == @items.size
  claim every at in 0..@items.size { @lowest[at] == lowest_from(@items, @lowest, at) }

pub fn MinTree.new() -> MinTree<T> { MinTree { items: [], lowest: [] } }

// Adds a position that has no item.
pub fn MinTree.push(edit self) {
  claim @items == old @items + [none]

  @items.push(none)
  @lowest.push(none)
}

pub fn MinTree.set(edit self, position: Size, item: T?) {
  require position < @items.size
  claim @items.size == old @items.size and @items[position] == item
  claim every at in 0..@items.size { at == position or @items[at] == (old @items)[at] }

  if @items[position] == item { return }
  @items[position] = item
  var at = position
  loop {
    invariant every other in 0..@items.size {
      other == at or @lowest[other] == lowest_from(@items, @lowest, other)
    }

    decreases at

    lowest = lowest_from(@items, @lowest, at)
    if @lowest[at] == lowest { return }
    @lowest[at] = lowest
    if at == 0 { return }
    at = (at - 1) / 2
  }
}

fn lowest_from<T: Keyed>(items: [T?], lowest: [T.Key?], at: Size) -> T.Key? {
  require at < items.size, lowest.size == items.size

  var best = key_at(items, at)
  if 2 * at + 1 < lowest.size { best = lower<T>(best, lowest[2 * at + 1]) }
  if 2 * at + 2 < lowest.size { best = lower<T>(best, lowest[2 * at + 2]) }
  best
}

pub fn key_at<T: Keyed>(items: [T?], at: Size) -> T.Key? {
  require at < items.size

  items[at].map(item => item.key(at))
}

fn lower<T: Keyed>(first: T.Key?, second: T.Key?) -> T.Key? {
  claim result == first or result == second
  claim is_no_higher<T>(result, first) and is_no_higher<T>(result, second)

  a = first else return second
  b = second else return first
  if T.is_at_most(a, b) { a } else { b }
}

// A missing item counts as higher than any other.
pub spec fn is_no_higher<T: Keyed>(first: T.Key?, second: T.Key?) -> Bool {
  b = second else return true
  first is some(a) and T.is_at_most(a, b)
}

pub proof fn root_is_lowest<T: Keyed>(tree: MinTree<T>, at: Size) {
  require at < tree.items.size
  claim is_no_higher<T>(tree.lowest[0], key_at(tree.items, at))

  root_is_no_higher(tree, at, key_at(tree.items, at))
}

// The root is no higher than any of the three keys that are compared at a position.
proof fn root_is_no_higher<T: Keyed>(tree: MinTree<T>, at: Size, key: T.Key?) {
  spec (left, right) = (2 * at + 1, 2 * at + 2)

  require at < tree.items.size
  require key == key_at(tree.items, at)
    or (left < tree.items.size and key == tree.lowest[left])
    or (right < tree.items.size and key == tree.lowest[right])

  claim is_no_higher<T>(tree.lowest[0], key)

  decreases at

  if right < tree.items.size and key != tree.lowest[right] {
    winner = lower<T>(key_at(tree.items, at), tree.lowest[left])
    order_is_transitive<T>(tree.lowest[at], winner, key)
  }

  // What's lowest here is in turn one of the three at its parent.
  if at > 0 {
    root_is_no_higher(tree, (at - 1) / 2, tree.lowest[at])
    order_is_transitive<T>(tree.lowest[0], tree.lowest[at], key)
  }
}

// This is proved for each type of item that the package keeps in a tree.
proof fn order_is_transitive<T: Keyed>(low: T.Key?, middle: T.Key?, high: T.Key?) {
  require is_no_higher<T>(low, middle), is_no_higher<T>(middle, high)
  claim is_no_higher<T>(low, high)
}

pub proof fn lowest_is_an_item<T: Keyed>(tree: MinTree<T>, at: Size) {
  require at < tree.items.size
  claim any owner in 0..tree.items.size { key_at(tree.items, owner) == tree.lowest[at] }
  decreases tree.items.size - at

  if 2 * at + 1 < tree.items.size { lowest_is_an_item(tree, 2 * at + 1) }
  if 2 * at + 2 < tree.items.size { lowest_is_an_item(tree, 2 * at + 2) }
}
