part of batches

spec fn batch_at(first: Int, batch_size: Int, count: Int) -> [Int] {
  range_list(first, min(first + batch_size, count))
}

proof fn batches_fill_the_range(firsts: [Int], batch_size: Int, count: Int) {
  require batch_size > 0, count >= 0, every batch, first in firsts { first == batch * batch_size }
  decreases firsts.size
  claim firsts.flat_map(first => batch_at(first, batch_size, count))
    == range_list(0, min(firsts.size * batch_size, count))

  if firsts.size > 0 {
    batches_fill_the_range(firsts[..firsts.size - 1], batch_size, count)
  }
}
