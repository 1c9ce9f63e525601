// The limits on a chain of stations, in whole centimetres.

// Wide enough for any elevation or rise that the files can give: a plan reaches 10,000 m.
pub type Centimetres = Int where -1_000_000 <= it <= 1_000_000

// A station's window, or the rises that a link allows. Both ends are included, and the span is
// empty if `least` is above `greatest`.
pub data Span { least: Centimetres, greatest: Centimetres }

pub spec fn Span.has(self, value: Int) -> Bool { @least <= value <= @greatest }
