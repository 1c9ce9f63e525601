// Helpers for the tests that build a site's parts by hand.
import ./walls { no_price }

pub fn wall(rises: Span, price: Price = no_price) -> Link { Link { kind: :wall, rises, price } }
