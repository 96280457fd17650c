test "bins are sorted and counted" {
  histogram =
    Histogram.of([Bin { time: 9, count: 2 }, Bin { time: 4, count: 5 }]) else panic("none")
  expect histogram.bins.map(bin => bin.time) == [4, 9]
  expect histogram.total == 7 and histogram.worst() == 9
}

test "a histogram needs a bin, and a total that fits" {
  expect Histogram.of([]) is none
  expect Histogram.of([Bin { time: 1, count: max_count }]) is not none
  expect Histogram.of([Bin { time: 1, count: max_count }, Bin { time: 2, count: 1 }]) is none
}
