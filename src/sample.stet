// Chooses the rows of the starting table. The choice depends only on a row's key and the seed, so
// tomorrow's dump gives the same customers as today's.
import xxh
import ./values { Value }

pub type Percent = Decimal(6) where 0 <= it <= 100, "has to be from 0 to 100"

const tickets: u64 = 100_000_000  // One for each millionth of a percent.

pub fn is_sampled(key: Value, percent: Percent, seed: u64) -> Bool {
  hash = match key {
    :integer(n) => xxh.xxh64(u64.wrap(n).le_bytes(), seed)
    :text(bytes) | :spelled(bytes) => xxh.xxh64(bytes, seed)
  }

  Int(hash % tickets) < percent.units
}
