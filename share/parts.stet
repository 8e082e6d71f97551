// A long list of reports comes in numbered parts.

// The most reports that a list has at once. Anyone can send any number of them.
pub const part_size = 500

// Some of a list's `total` reports. It's part `number` of `count`, from 1.
pub data Part<T> { reports: List<T>, total: Size, number: Size, count: Size }

// If there's no such part, as after a decline, this gives the nearest.
pub fn part_of<T, U: Owned>(reports: [T], number: Int, shown: fn(T) -> U) -> Part<U> {
  count = max(reports.size.ceil_div(part_size), 1)
  nearest = number.clamp(1, count)
  within = reports[(nearest - 1) * part_size..min(nearest * part_size, reports.size)]
  Part { reports: within.map(it => shown(it)), total: reports.size, number: nearest, count }
}
