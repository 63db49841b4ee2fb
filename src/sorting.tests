import random

test "each lane is sorted, at every size" {
  count = each(0..=max_items)
  var rng = random.new(count), rows = [[u32(0); lanes]; 256]
  for edit row in rows[..count] {
    for k in 0..lanes { row[k] = u32(rng.below(4 << (2 * k))) }
  }

  before = rows
  sort_lanes(edit rows, count)
  for k in 0..lanes {
    expect rows[..count].map(row => row[k]) == before[..count].map(row => row[k]).sorted()
  }
}
