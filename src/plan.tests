// Plans for a provider that has days 0 to 100, and gives 10 at a time.
fn planned(dates: [DayNumber], max_gap: Size) -> List<(Int, Int)> {
  spans = requests(dates, max_gap, Span { first: 0, last: 100 }, 10)
  spans.map(span => (Int(span.first), Int(span.last)))
}

test "nearby dates share a request, whatever their order" {
  expect planned([27, 20, 24, 20, 80], 2) == [(18, 27), (78, 80)]
}

test "a request reaches back by the gap, even if that takes another" {
  expect planned([28, 20], 2) == [(18, 27), (28, 28)]
  expect planned([50], 24) == [(26, 35), (36, 45), (46, 50)]
}

test "days that the provider can't have aren't asked for" {
  expect planned([], 4).is_empty()
  expect planned([-1, 101], 0).is_empty()
  expect planned([1, 101], 4) == [(0, 1), (97, 100)]
  expect planned([5], 1 << 56) == [(0, 5)]
}
