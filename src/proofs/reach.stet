part of reach

// A plan for the first `count` stations that ends at `last`, found by walking back to the front.
spec fn plan_ending_at(
  last: Int,
  count: Int,
  windows: [Span],
  links: [Span],
  sets: [Span],
) -> [Int] {
  require are_reachable(windows, links, sets), 1 <= count <= sets.size, sets[count - 1].has(last)
  decreases count
  claim result.size == count and result[count - 1] == last
  claim meets_first(count, windows, links, result)

  if count == 1 { return [last] }
  front = max(sets[count - 2].least, last - links[count - 2].greatest)
  plan_ending_at(front, count - 1, windows, links, sets) + [last]
}

proof fn reached_stations_can_be_met(count: Int, windows: [Span], links: [Span], sets: [Span]) {
  require are_reachable(windows, links, sets), 1 <= count <= sets.size, count <= 1 << 48
  claim can_meet_first(count, windows, links)

  plan = plan_ending_at(sets[count - 1].least, count, windows, links, sets)
  prove meets_first(count, windows, links, plan)
}
