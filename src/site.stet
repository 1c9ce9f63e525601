// A site, as its file describes it.
import ./chain { Span }
import ./earthwork { Station }
import ./units { Fee }
import ./walls { Price }

pub type LinkKind = grade | wall

// What joins a station to the one behind it.
pub data Link { kind: LinkKind, rises: Span, price: Price }

// A site, or as much of one as has been read. `links[i]` joins station `i` to station `i + 1`.
pub data Draft {
  names: List<Text> = [],  // One for each station.
  stations: List<Station> = [],
  links: List<Link> = [],
  setup_fee: Fee? = none,
}

// A whole site ends in a station.
pub type Site = Draft
  where it.names.size == it.stations.size and it.stations.size == it.links.size + 1

pub fn Site.windows(self) -> List<Span> { @stations.map(station => station.window) }

pub fn Site.rises(self) -> List<Span> { @links.map(link => link.rises) }

pub fn Site.has_prices(self) -> Bool { @links.any(link => link.price.is_given()) }
