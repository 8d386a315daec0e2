// Facts about counting the items of a list, which the proofs about shortages rest on.

pub proof fn no_more<T: Exact>(items: [T], narrow: fn(T) -> Bool, wide: fn(T) -> Bool) {
  require every item in items {
    if narrow(item) { wide(item) }
  }

  claim items.count(narrow) <= items.count(wide)

  if items.size > 0 { no_more(items[..items.size - 1], narrow, wide) }
}

pub proof fn fewer<T: Exact>(items: [T], narrow: fn(T) -> Bool, wide: fn(T) -> Bool, at: Int) {
  require every item in items {
    if narrow(item) { wide(item) }
  }

  require 0 <= at < items.size, wide(items[at]), not narrow(items[at])
  claim items.count(narrow) < items.count(wide)

  // Once the item at `at` is taken off the end, the rest only have to keep up.
  last = items.size - 1
  if at == last {
    no_more(items[..last], narrow, wide)
  } else {
    fewer(items[..last], narrow, wide, at)
  }
}

pub proof fn adds_up<T: Exact>(
  items: [T],
  one: fn(T) -> Bool,
  other: fn(T) -> Bool,
  either: fn(T) -> Bool,
) {
  require every item in items {
    either(item) == (one(item) or other(item)) and not (one(item) and other(item))
  }

  claim items.count(either) == items.count(one) + items.count(other)

  if items.size > 0 { adds_up(items[..items.size - 1], one, other, either) }
}
