// A site, as its file describes it.
import ./chain { Span }
import ./earthwork { Station }
import ./units { Fee }
import ./walls { Price }

pub type LinkKind = grade | wall

// What joins a station to the one behind it.
pub data Link { kind: LinkKind, rises: Span, price: Price }

// `names` runs beside `stations`, and `links[i]` joins station `i` to station `i + 1`.
pub data Site { names: List<Text>, stations: List<Station>, links: List<Link>, setup_fee: Fee? }
  where names.size == stations.size and stations.size == links.size + 1

pub fn Site.windows(self) -> List<Span> { @stations.map(station => station.window) }

pub fn Site.rises(self) -> List<Span> { @links.map(link => link.rises) }

pub fn Site.has_prices(self) -> Bool { @links.any(link => link.price.is_given()) }
