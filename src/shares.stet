// Shares out a weight as evenly as a limit on each share allows. All weights here are in grams.

// A share whose limit is too low for an even one gets its limit, and the others divide the rest.
// Grams that are left over go one each to the first shares that have room.
pub fn share_evenly(total: Int, limits: [Int]) -> List<Int> {
  proved require every limit in limits { limit >= 1 }
  proved require limits.size <= total <= exact_fill(total, limits)
  claim result.size == limits.size and result.sum() == total
  claim every i, share in result { 1 <= share <= limits[i] }

  // A share that has room is at most a gram below any earlier one, and isn't below a later one.
  claim every i, share in result {
    every j, other in result {
      if share < limits[i] {
        other <= share + if j < i { 1 } else { 0 }
      }
    }
  }

  level = even_level(total, limits)
  var shares = List<Int>(), spare = total - filled_to(level, limits)
  for done, limit in limits {
    invariant shares.sum() + exact_fill(level, limits[done..]) + spare == total
    invariant spare >= 0 and total <= shares.sum() + exact_fill(level + 1, limits[done..])
    invariant every i, share in shares {
      min(limits[i], level) <= share <= min(limits[i], level + 1)
        and if spare > 0 { share == min(limits[i], level + 1) }
    }

    extra = if spare > 0 and limit > level { 1 } else { 0 }
    shares.push(min(limit, level) + extra)
    spare -= extra
  }

  shares
}

// What the shares come to if each is `level`, or its limit if that's less.
fn filled_to(level: Int, limits: [Int]) -> Int { limits.sum(limit => min(limit, level)) }

// The same for claims, where the sum can't overflow.
spec fn exact_fill(level: Int, limits: [Int]) -> Int { limits.sum(limit => min(limit, level)) }

// Finds a level that the total is enough for, and that leaves at most a gram over for each share
// that has room.
fn even_level(total: Int, limits: [Int]) -> Int {
  proved require exact_fill(1, limits) <= total <= exact_fill(total, limits)
  claim result >= 1 and exact_fill(result, limits) <= total <= exact_fill(result + 1, limits)

  var low = 1, high = total
  while high - low > 1 {
    middle = low + (high - low) / 2
    if filled_to(middle, limits) <= total { low = middle } else { high = middle }
  }

  low
}
