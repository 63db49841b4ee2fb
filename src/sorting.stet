// Sorts 16 short lists at once, one in each lane, by a sorting network. That makes the same
// comparisons whatever the numbers are, so there's no branch to predict.

pub const lanes = 16
pub const max_items = 128

pub type Row = [u32; lanes]

// There's a network for every size that's a multiple of this.
const size_step = 4

data Pair { low: u8, high: u8 }

type Networks = List<List<Pair>>
  where every i, network in it { network.all(pair => pair.low < pair.high < i * size_step) }

const networks: Networks =
  List.filled_by(max_items / size_step + 1, i => merge_exchange(i * size_step))

// Batcher's network, as in Knuth's Algorithm 5.2.2M.
fn merge_exchange(size: Size) -> List<Pair> {
  var pairs = List<Pair>()
  if size < 2 { return pairs }
  top = 1 << ((size - 1).bit_width() - 1)
  var p = top
  while p > 0 {
    var q = top, r = 0, distance = p
    loop {
      for i in 0..size - distance {
        if i & p == r { pairs.push(Pair { low: u8(i), high: u8(i + distance) }) }
      }

      if q == p { break }
      (distance, q, r) = (q - p, q / 2, p)
    }

    p /= 2
  }

  pairs
}

// This stands for no item, and sorts last.
pub const blank = u32.max_value()

pub spec fn lane_has(rows: [Row], count: Int, k: Int, item: u32) -> Bool {
  0 <= k < lanes and any i in 0..min(count, rows.size) { rows[i][k] == item }
}

pub spec fn is_lane_sorted(rows: [Row], count: Int, k: Int) -> Bool {
  0 <= k < lanes and count <= rows.size and every j in 0..count {
    every i in 0..j { rows[i][k] <= rows[j][k] }
  }
}

// Sorts each lane of the first `count` rows, and may overwrite the rest. Returns how many items
// each has that aren't blank. The networks aren't proved to sort, so it returns none if one hasn't.
pub inline fn sort_lanes(edit rows: [Row; 256], count: Size) -> Row? {
  require count <= max_items
  claim if result is some(counts) {
    every k in 0..lanes {
      is_lane_sorted(rows, counts[k], k) and every item: u32 {
        lane_has(rows, counts[k], k, item) == (item != blank and lane_has(old rows, count, k, item))
      }
    }
  }

  for i in count..count + size_step { rows[i] = [blank; lanes] }
  steps = count.ceil_div(size_step)
  spec padded = rows
  for pair in networks[steps] {
    invariant have_same_items(rows, padded, steps * size_step)

    exchange(edit rows, pair, proof_only(steps * size_step))
  }

  count_sorted(rows, steps * size_step)
}

spec fn have_same_items(rows: [Row], others: [Row], count: Int) -> Bool {
  every k in 0..lanes {
    every item: u32 {
      lane_has(rows, count, k, item) == lane_has(others, count, k, item)
    }
  }
}

inline fn exchange(edit rows: [Row; 256], pair: Pair, count: ProofOnly<Int>) {
  proved require pair.low < pair.high < count
  claim have_same_items(rows, old rows, count)

  (a, b) = (rows[pair.low], rows[pair.high])
  for k in 0..lanes { rows[pair.low][k] = min(a[k], b[k]) }
  for k in 0..lanes { rows[pair.high][k] = max(a[k], b[k]) }
  prove every k in 0..lanes {
    rows[pair.low][k] == min(a[k], b[k]) and rows[pair.high][k] == max(a[k], b[k])
  }
}

inline fn count_sorted(rows: [Row; 256], count: Size) -> Row? {
  require count <= max_items
  claim if result is some(counts) {
    every k in 0..lanes {
      counts[k] <= count
        and is_lane_sorted(rows, count, k)
        and every i in 0..count { (rows[i][k] != blank) == (i < counts[k]) }
    }
  }

  var counts: Row = [0; lanes], largest: Row = [0; lanes], faults: Row = [0; lanes]
  for at, row in rows[..count] {
    invariant every k in 0..lanes {
      counts[k] <= at
        and if faults[k] == 0 {
          is_lane_sorted(rows, at, k)
            and (largest[k] != blank or counts[k] < at)
            and every i in 0..at {
              rows[i][k] <= largest[k] and (rows[i][k] != blank) == (i < counts[k])
            }
        }
    }

    for k in 0..lanes {
      faults[k] = if row[k] < largest[k] { 1 } else { faults[k] }
    }

    for k in 0..lanes {
      counts[k] = counts[k] +% (if row[k] != blank { u32(1) } else { 0 })
    }

    largest = row
  }

  var is_sorted = true
  for k in 0..lanes { is_sorted &= faults[k] == 0 }
  if is_sorted { counts } else { none }
}
