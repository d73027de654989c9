import ./samples { limits, track_of }

test "a discard names the kept detection before it, if that's out of reach" {
  expect judge(track_of([(0, 0), (50, 10), (70, 20), (1, 1000)]), limits)
    == [:kept, :discarded(0), :discarded(0), :kept]
}

test "otherwise a discard names the kept detection after it" {
  expect judge(track_of([(1, 0), (50, 99_990), (0, 100_000)]), limits)
    == [:kept, :discarded(2), :kept]
  expect judge(track_of([(50, 0), (0, 10), (0, 20)]), limits) == [:discarded(1), :kept, :kept]
}

test "an isolated detection that the fish could reach is kept" {
  expect judge(track_of([(0, 0), (0, 10), (50, 50_010), (0, 100_010)]), limits)
    == [:kept, :kept, :kept, :kept]
}
