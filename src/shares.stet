// Shares out a weight as evenly as a limit on each share allows. All weights here are in grams.

// A share whose limit is too low for an even one gets its limit, and the others divide the rest.
// Grams that are left over go one each to the first shares that have room.
pub fn share_evenly(total: Int, limits: [Int]) -> List<Int> {
  require limits.all(limit => limit >= 1), limits.size <= total <= filled_to(total, limits)

  level = even_level(total, limits)
  var shares = List<Int>(), spare = total - filled_to(level, limits)
  for limit in limits {
    extra = if spare > 0 and limit > level { 1 } else { 0 }
    shares.push(min(limit, level) + extra)
    spare -= extra
  }

  shares
}

// What the shares come to if each is `level`, or its limit if that's less.
fn filled_to(level: Int, limits: [Int]) -> Int { limits.sum(limit => min(limit, level)) }

// Finds a level that the total is enough for, and that leaves at most a gram over for each share
// that has room.
fn even_level(total: Int, limits: [Int]) -> Int {
  var low = 1, high = total
  while high - low > 1 {
    middle = low + (high - low) / 2
    if filled_to(middle, limits) <= total { low = middle } else { high = middle }
  }

  low
}
