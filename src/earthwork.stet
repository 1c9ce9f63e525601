// The earth that a plan moves, and what that costs (R6).
import ./chain { Centimetres, Span }
import ./units { Area, Level, Weight }

pub data Station {
  ground: Level,
  area: Area,
  cut_weight: Weight,
  fill_weight: Weight,
  window: Span,
}

// Finished minus ground, in millimetres.
pub fn Station.move_to(self, elevation: Centimetres) -> Int { 10 * elevation - @ground }

pub fn Station.cost_at(self, elevation: Centimetres) -> Int {
  claim result == station_cost(self, elevation)

  volume = @area * @move_to(elevation)
  if volume < 0 { @cut_weight * -volume } else { @fill_weight * volume }
}

pub spec fn cut_volume(station: Station, elevation: Int) -> Int {
  station.area * max(0, station.ground - 10 * elevation)
}

pub spec fn fill_volume(station: Station, elevation: Int) -> Int {
  station.area * max(0, 10 * elevation - station.ground)
}

pub spec fn station_cost(station: Station, elevation: Int) -> Int {
  station.cut_weight * cut_volume(station, elevation)
    + station.fill_weight * fill_volume(station, elevation)
}

pub spec fn plan_cut(stations: [Station], plan: [Int]) -> Int {
  require plan.size == stations.size

  range_list(0, stations.size).sum(i => cut_volume(stations[i], plan[i]))
}

pub spec fn plan_fill(stations: [Station], plan: [Int]) -> Int {
  require plan.size == stations.size

  range_list(0, stations.size).sum(i => fill_volume(stations[i], plan[i]))
}

pub spec fn plan_earthwork(stations: [Station], plan: [Int]) -> Int {
  require plan.size == stations.size

  range_list(0, stations.size).sum(i => station_cost(stations[i], plan[i]))
}
