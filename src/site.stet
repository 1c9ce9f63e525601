// A site, as its file describes it.
import ./chain { Span }
import ./earthwork { Station }
import ./units { Fee }
import ./walls { Price }

pub type LinkKind = grade | wall

// `names` runs beside `stations`, and `link_kinds` and `prices` beside `links`.
pub data Site {
  names: List<Text>,
  stations: List<Station>,
  link_kinds: List<LinkKind>,
  links: List<Span>,
  prices: List<Price>,
  setup_fee: Fee?,
}
  where names.size == stations.size
    and link_kinds.size == links.size
    and prices.size == links.size
    and stations.size == links.size + 1

pub fn Site.windows(self) -> List<Span> { @stations.map(station => station.window) }

pub fn Site.has_prices(self) -> Bool { @prices.any(price => price.is_given()) }
