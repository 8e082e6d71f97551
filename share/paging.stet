// Splitting a long list into pages. A list with nothing in it has one, which is empty.

// Page `number` of `count`, from 1. It has the items in `start..end`.
pub data Span { number: Size, count: Size, start: Size, end: Size }

// If there's no such page, as when the list has just shrunk, this gives the nearest.
pub fn nearest(wanted: Int, total: Size, page_size: Int) -> Span {
  require page_size >= 1

  count = max(total.ceil_div(page_size), 1)
  number = wanted.clamp(1, count)
  start = (number - 1) * page_size
  Span { number, count, start, end: start + min(total - start, page_size) }
}

expect nearest(2, 51, 25) == Span { number: 2, count: 3, start: 25, end: 50 }
expect nearest(Int.max_value(), 51, 25) == Span { number: 3, count: 3, start: 50, end: 51 }
expect nearest(0, 51, Int.max_value()) == Span { number: 1, count: 1, start: 0, end: 51 }
expect nearest(2, 0, 25) == Span { number: 1, count: 1, start: 0, end: 0 }
