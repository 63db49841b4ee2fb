// Sorts 16 short lists at once, one in each lane, by a sorting network. That makes the same
// comparisons whatever the numbers are, so there's no branch to predict.

pub const lanes = 16
pub const max_items = 128

pub type Row = [u32; lanes]

// There's a network for every size that's a multiple of this.
const size_step = 4

data Pair { low: u8, high: u8 }

const networks: List<List<Pair>> =
  List.filled_by(max_items / size_step + 1, i => merge_exchange(i * size_step))

// Batcher's network, as in Knuth's Algorithm 5.2.2M.
fn merge_exchange(size: Size) -> List<Pair> {
  var pairs = List<Pair>()
  if size < 2 { return pairs }
  top = 1 << ((size - 1).bit_width() - 1)
  var p = top
  while p > 0 {
    var q = top, r = 0, distance = p
    loop {
      for i in 0..size - distance {
        if i & p == r { pairs.push(Pair { low: u8(i), high: u8(i + distance) }) }
      }

      if q == p { break }
      (distance, q, r) = (q - p, q / 2, p)
    }

    p /= 2
  }

  pairs
}

// Sorts each lane of the first `count` rows, and may overwrite the rest.
pub inline fn sort_lanes(edit rows: [Row; 256], count: Size) {
  require count <= max_items

  for i in count..count + size_step { rows[i] = [u32.max_value(); lanes] }
  for pair in networks[count.ceil_div(size_step)] {
    (a, b) = (rows[pair.low], rows[pair.high])
    for k in 0..lanes { rows[pair.low][k] = min(a[k], b[k]) }
    for k in 0..lanes { rows[pair.high][k] = max(a[k], b[k]) }
  }
}
