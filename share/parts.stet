// A long list of reports comes in numbered parts.
import ./paging

// The most reports that a list has at once. Anyone can send any number of them.
pub const part_size = 500

// Some of a list's `total` reports. It's part `number` of `count`, from 1.
pub data Part<T> { reports: List<T>, total: Size, number: Size, count: Size }

// If there's no such part, as after a decline, this gives the nearest.
pub fn part_of<T, U: Owned>(reports: [T], number: Int, shown: fn(T) -> U) -> Part<U> {
  span = paging.nearest(number, reports.size, part_size)
  within = reports[span.start..span.end].map(it => shown(it))
  Part { reports: within, total: reports.size, number: span.number, count: span.count }
}
