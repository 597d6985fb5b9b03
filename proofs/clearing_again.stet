// Why clearing in two goes is like clearing once. Either way, what's left is the comments that
// aren't deleted and all of their ancestors, in their old order, and only one thread is that.

part of clearing

// Whether each item that's `left` is the one at its place in `from`, marked if it's deleted.
spec fn come_from(items: [Item], deleted: [Size], left: [Item], from: [Int]) -> Bool {
  from.size == left.size and every at, item in left {
    0 <= from[at] < items.size
      and item.min_width == items[from[at]].min_width
      and item.is_placeholder == counts_as_deleted(items, deleted, from[at])
      and match item.parent {
        none => items[from[at]].parent is none
        some(parent) => parent < from.size and items[from[at]].parent == from[parent]
      }
  }
}

spec fn has_every_comment(items: [Item], deleted: [Size], from: [Int]) -> Bool {
  every item in 0..items.size { counts_as_deleted(items, deleted, item) or from.has(item) }
}

spec fn is_rising(from: [Int]) -> Bool {
  every a, one in from {
    every b, other in from {
      if a < b { one < other }
    }
  }
}

// Whether `cleared` is what's left of `items`, however many goes that took.
spec fn is_what_is_left(items: [Item], deleted: [Size], cleared: Cleared, from: [Int]) -> Bool {
  come_from(items, deleted, cleared.items, from)
    and has_every_comment(items, deleted, from)
    and is_rising(from)
    and items_remember_placeholders(cleared)
    and placeholders_lead_to_comments(cleared)
}

// An item that leads to a comment is in any thread that has that comment and its ancestors.
proof fn ancestors_are_left(
  items: [Item],
  deleted: [Size],
  one: Cleared,
  from: [Int],
  other: Cleared,
  other_from: [Int],
  at: Int,
  steps: Int,
) {
  require come_from(items, deleted, one.items, from) and items_remember_placeholders(one)
  require come_from(items, deleted, other.items, other_from)
  require has_every_comment(items, deleted, other_from) and leads_to_comment(one, at, steps)
  claim other_from.has(from[at])

  decreases max(steps, 0)

  if one.origins[at] is :placeholder(_) {
    prove every reply, item in one.items {
      if item.parent == at and leads_to_comment(one, reply, steps - 1) { other_from.has(from[at]) }
    } by {
      if item.parent == at and leads_to_comment(one, reply, steps - 1) {
        ancestors_are_left(items, deleted, one, from, other, other_from, reply, steps - 1)
      }
    }
  }
}

proof fn rising_lists_match(one: [Int], other: [Int], count: Int) {
  require is_rising(one) and is_rising(other) and 0 <= count <= max(one.size, other.size)
  require (every item in one { other.has(item) }) and every item in other { one.has(item) }
  claim count <= min(one.size, other.size) and every at in 0..count { one[at] == other[at] }

  decreases count

  if count > 0 { rising_lists_match(one, other, count - 1) }
}

proof fn only_one_thread_is_left(
  items: [Item],
  deleted: [Size],
  one: Cleared,
  from: [Int],
  other: Cleared,
  other_from: [Int],
) {
  require is_what_is_left(items, deleted, one, from)
  require is_what_is_left(items, deleted, other, other_from)
  claim from == other_from and one.items == other.items

  prove every at in 0..from.size { other_from.has(from[at]) } by {
    ancestors_are_left(items, deleted, one, from, other, other_from, at, one.positions.size)
  }

  prove every at in 0..other_from.size { from.has(other_from[at]) } by {
    ancestors_are_left(items, deleted, other, other_from, one, from, at, other.positions.size)
  }

  rising_lists_match(from, other_from, max(from.size, other_from.size))
}

pub proof fn two_goes_match(
  items: [Item],
  earlier: [Size],
  later: [Size],
  all: [Size],
  first: Cleared,
  second: Cleared,
  at_once: Cleared,
) {
  require is_clearing(items, earlier, first) and is_clearing(first.items, later, second)
  require names_both(earlier, first, later, all) and is_clearing(items, all, at_once)
  claim second.items == at_once.items and back_through(first, second) == sources(at_once)

  only_one_thread_is_left(
    items,
    all,
    second,
    back_through(first, second),
    at_once,
    sources(at_once),
  )
}
