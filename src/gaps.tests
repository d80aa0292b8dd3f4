test "a gap has the time of its first lost row, and not that of the row that ends it" {
  gaps = [Gap { from: 8, until: 20 }, Gap { from: 40, until: 44 }]
  expect gaps_within(gaps, 0, 7).is_empty() and gaps_within(gaps, 20, 39).is_empty()
  expect gaps_within(gaps, 0, 8) == gaps[..1] and gaps_within(gaps, 43, 99) == gaps[1..]
  expect gaps_within(gaps, 19, 40) == gaps
}

test "the gaps of the last two frames are kept, and not many more" {
  var gaps = List<Gap>()
  for count in 1..1000 {
    from = count * 1000
    remember(edit gaps, Gap { from, until: from + 4 })
    expect gaps_within(gaps, from - 40_000, from).size == min(count, 41) and gaps.size <= 82
  }
}
