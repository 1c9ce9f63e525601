// The limits on a chain of stations, in whole centimetres.

// Wide enough for any elevation or rise that the files can give: a plan reaches 10,000 m.
pub type Centimetres = Int where -1_000_000 <= it <= 1_000_000

// A station's window, or the rises that a link allows. Both ends are included, and the span is
// empty if `least` is above `greatest`.
pub data Span { least: Centimetres, greatest: Centimetres }

pub spec fn Span.has(self, value: Int) -> Bool { @least <= value <= @greatest }

pub fn Span.is_empty(self) -> Bool { @least > @greatest }

// How many whole centimetres the span has.
pub fn Span.size(self) -> Size { max(@greatest - @least + 1, 0) }

// The part of this span from `least` to `greatest`, or none if that's empty.
pub fn Span.overlap(self, least: Int, greatest: Int) -> Span? {
  from = max(@least, least)
  to = min(@greatest, greatest)
  if from <= to { Span { least: from, greatest: to } } else { none }
}

// Whether the first `count` stations of `plan` are in their windows, with the links among them met.
// `links[i]` joins station `i` to station `i + 1`.
pub spec fn meets_first(count: Int, windows: [Span], links: [Span], plan: [Int]) -> Bool {
  count <= plan.size
    and count <= windows.size
    and count <= links.size + 1
    and (every i in 0..count { windows[i].has(plan[i]) })
    and (every i in 0..count - 1 { links[i].has(plan[i + 1] - plan[i]) })
}

// R5
pub spec fn is_feasible(windows: [Span], links: [Span], plan: [Int]) -> Bool {
  plan.size == windows.size and meets_first(windows.size, windows, links, plan)
}
