import random

test "each lane is sorted, at every size" {
  count = each(0..=max_items)
  var rng = random.new(count), rows = [[u32(0); lanes]; 256]
  for edit row in rows[..count] {
    for k in 0..lanes { row[k] = u32(rng.below(4 << (2 * k))) }
  }

  before = rows
  expect sort_lanes(edit rows, count) == [u32(count); lanes]
  for k in 0..lanes {
    expect rows[..count].map(row => row[k]) == before[..count].map(row => row[k]).sorted()
  }
}

test "blanks aren't counted, and a lane that's out of order is noticed" {
  var rows = [[u32(7); lanes]; 256]
  k = each(0..lanes)
  rows[each(0, 1)][k] = blank
  expect count_sorted(rows, 3) is none

  counts = sort_lanes(edit rows, 3) else panic("the network sorts")
  expect counts[k] == 2 and counts.sum() == 3 * lanes - 1
}
