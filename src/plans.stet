// Where a skipper means to fish, and how near to that a haul was.
import ./areas { Area }
import ./notes { Metres }

pub const max_areas = 16
const metres_per_step = 25

// 4 is spot on, and 0 is too far away to matter.
const spot_on = 4
pub type Nearness = Int where 0 <= it <= spot_on

pub data Plan { shallowest: Metres, deepest: Metres, areas: List<Area> }
  where shallowest <= deepest and 1 <= areas.size <= max_areas

// This loses a point for each rectangle out from the nearest planned area.
pub fn Plan.area_nearness(self, area: Area) -> Nearness {
  distance = @areas.map(planned => planned.distance_to(area)).min() else panic("a plan has an area")
  max(spot_on - distance, 0)
}

// This loses a point for each 25 metres, or part of that, outside the planned depths.
pub fn Plan.depth_nearness(self, depth: Metres) -> Nearness {
  outside = max(max(@shallowest - depth, depth - @deepest), 0)
  max(spot_on - outside.ceil_div(metres_per_step), 0)
}
