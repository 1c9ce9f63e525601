// Helpers for the tests that build a site by hand.
import ./walls { no_price }

pub fn site_of(stations: [Station], links: [Link], setup_fee: Fee? = none) -> Site {
  Draft { names: List.filled_by(stations.size, at => "s{at}"), stations, links, setup_fee }
}

pub fn wall(rises: Span, price: Price = no_price) -> Link { Link { kind: :wall, rises, price } }
