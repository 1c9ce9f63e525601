// Chooses how best to cross one link, from each elevation in front of it.
//
// A wall's cost can jump or fall from band to band, but it grows evenly within one. So for each
// stretch of rises, a sliding minimum finds the best elevation behind, and the best of those wins.
import ./chain { Centimetres, Span }
import ./sliding
import ./walls { Price, Stretch, is_even, wall_cost }

// Wide enough for a chain of any length, in millionths.
pub type Cost = i128 where 0 <= it <= 1 << 120

// A link between stations whose ranges are `front` and `back`. `costs` says what the rest of the
// chain costs from each elevation in `back`, lowest first.
pub data Crossing { front: Span, link: Span, price: read Price, back: Span, costs: [Cost] }
  where costs.size == back.size()
    and not front.is_empty()
    and link.least <= back.least - front.least <= link.greatest
    and link.least <= back.greatest - front.greatest <= link.greatest
    and not back.is_empty()

// For each elevation in `front`, the lowest one behind of those that cost least.
pub fn Crossing.best_choices(self) -> List<Centimetres> {
  claim are_best_below(@link.greatest + 1, self, result)
  claim never panics

  var choices = List.filled_by(@front.size(), at => {
    Centimetres(max(@back.least, @front.least + at + @link.least))
  })

  var untried = @link.least
  while untried <= @link.greatest {
    // Every rise below `untried` has been weighed, from every elevation.
    invariant @link.least <= untried, are_best_below(untried, self, choices)

    stretch = @price.first_stretch(Span { ..@link, least: untried })
    @try_stretch(stretch, edit choices)
    untried = stretch.rises.greatest + 1
  }

  choices
}

// What the wall and the rest of the chain cost, for a step from `from` in front to `to` behind.
pub fn Crossing.cost(self, from: Centimetres, to: Centimetres) -> i128 {
  require @back.least <= to <= @back.greatest
  claim result == cost_across(self, from, to)

  @costs[to - @back.least] + @price.cost_at(to - from)
}

// Replaces each choice that a rise in `stretch` improves on.
fn Crossing.try_stretch(self, stretch: Stretch, edit choices: List<Centimetres>) {
  proved require is_even(@price, stretch), are_best_below(stretch.rises.least, self, choices)
  require @link.least <= stretch.rises.least <= stretch.rises.greatest <= @link.greatest
  claim are_best_below(stretch.rises.greatest + 1, self, choices)

  // From any one elevation in front, these differ from the costs of crossing by a constant.
  keys = List.filled_by(@costs.size, at => i128(@costs[at]) + stretch.step_cost * at)
  var minimum = sliding.Minimum(keys)
  for at in 0..choices.size {
    invariant minimum.start <= max(@front.least + at + stretch.rises.least - @back.least, 0)
    invariant minimum.end <= max(@front.least + at + stretch.rises.greatest - @back.least, 0)

    from = @front.least + at
    reached = @back.overlap(from + stretch.rises.least, from + stretch.rises.greatest) else continue
    to = @back.least
      + minimum.slide_to(reached.least - @back.least, reached.greatest - @back.least + 1)

    // R7: the cheaper choice wins, and in a tie, the lower one.
    if (@cost(from, to), to) < (@cost(from, choices[at]), choices[at]) { choices[at] = to }
  }
}

pub spec fn cost_across(crossing: Crossing, from: Int, to: Int) -> Int {
  require crossing.back.has(to)

  wall_cost(crossing.price, to - from) + crossing.costs[to - crossing.back.least]
}

// Whether each choice is allowed, and no rise below `limit` improves on it.
pub spec fn are_best_below(limit: Int, crossing: Crossing, choices: [Int]) -> Bool {
  choices.size == crossing.front.size() and every at in 0..choices.size {
    is_best_below(limit, crossing, crossing.front.least + at, choices[at])
  }
}

spec fn is_best_below(limit: Int, crossing: Crossing, from: Int, to: Int) -> Bool {
  crossing.back.has(to)
    and crossing.link.has(to - from)
    and every other in crossing.back.least..=crossing.back.greatest {
      if crossing.link.least <= other - from < limit { is_no_worse(crossing, from, to, other) }
    }
}

spec fn is_no_worse(crossing: Crossing, from: Int, to: Int, other: Int) -> Bool {
  require crossing.back.has(to), crossing.back.has(other)

  extra = cost_across(crossing, from, other) - cost_across(crossing, from, to)
  extra > 0 or (extra == 0 and to <= other)
}
