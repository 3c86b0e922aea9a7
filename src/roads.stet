// Works out the quickest drives that a town's households could need, once, before the first week.

import graph
import ./town { BadTown, CenterId, Household, Junction, Road, Seconds, Town }

// The quickest way from one junction to another, and back. One-way roads can make the two differ.
data Drive { there: Seconds, back: Seconds }

pub type DriveTimes {
  // The drives to every center, from each home and workplace, and from each center.
  from_junction: Map<Junction, List<Drive>>,
  from_center: List<List<Drive>>,
  // The drive to work, for each home and workplace that a household has.
  commutes: Map<(Junction, Junction), Drive>,
}

// A center that can't be reached is far likelier to be a slip in the map than a proposal, so it's
// refused and not left without visitors.
pub fn DriveTimes.new(town: Town) -> DriveTimes fails BadTown {
  var from_junction = Map<Junction, List<Drive>>()
  var homes_by_workplace = Map<Junction, Set<Junction>>()
  for center in town.centers { from_junction[center.junction] = [] }
  for household in town.households {
    from_junction[household.home] = []
    if household.commute is some(commute) {
      from_junction[commute.workplace] = []
      homes_by_workplace.get_or_insert(commute.workplace, Set()).add(household.home)
    }
  }

  places = from_junction.keys()
  map = RoadMap.new(town.roads, places)
  for center in town.centers {
    paths = map.paths_at(center.junction)
    for place in places { from_junction[place].push(map.drive(place, paths)) }
  }

  var commutes = Map<(Junction, Junction), Drive>()
  for workplace, homes in homes_by_workplace {
    paths = map.paths_at(workplace)
    for home in homes { commutes[(home, workplace)] = map.drive(home, paths) }
  }

  from_center = town.centers.map(center => from_junction[center.junction])
  DriveTimes { from_junction, from_center, commutes }
}

type RoadMap {
  nodes: Map<Junction, Size>,
  forward: graph.Network,
  backward: graph.Network,
  costs: List<u32>,
}

// The quickest paths between one junction and all the others.
type Paths { junction: Junction, inward: graph.ShortestPaths, outward: graph.ShortestPaths }

fn RoadMap.new(roads: [Road], places: [Junction]) -> RoadMap {
  var nodes = Map<Junction, Size>(), edges = List<(Int, Int)>(), costs = List<u32>()
  for place in places { _ = node_of(edit nodes, place) }
  for road in roads {
    from = node_of(edit nodes, road.from)
    to = node_of(edit nodes, road.to)
    edges.push((from, to))
    if not road.is_one_way { edges.push((to, from)) }
    costs.grow_to(edges.size, u32(road.seconds))
  }

  forward = graph.Network.from_edges(nodes.size, edges) else panic("the map has over 2^30 roads")
  RoadMap { nodes, backward: forward.reversed(), forward, costs }
}

// Numbers the junctions from 0, in the order that they're first seen.
fn node_of(edit nodes: Map<Junction, Size>, junction: Junction) -> Size {
  next = nodes.size
  nodes.get_or_insert(junction, next)
}

fn RoadMap.paths_at(self, junction: Junction) -> Paths {
  node: Int = @nodes[junction]
  Paths {
    junction,
    // allow(slow-guard): the check loops over a list of one node.
    inward: @backward.shortest_paths([node], @costs),
    // allow(slow-guard): the same.
    outward: @forward.shortest_paths([node], @costs),
  }
}

fn RoadMap.drive(self, from: Junction, paths: Paths) -> Drive fails BadTown {
  node = @nodes[from]
  there = seconds_to(paths.inward, node) else fail :no_route(from, paths.junction)
  back = seconds_to(paths.outward, node) else fail :no_route(paths.junction, from)
  Drive { there, back }
}

fn seconds_to(paths: graph.ShortestPaths, node: Size) -> Seconds? {
  Seconds.of(try paths.cost(node))
}

pub type Place = home | work | center(CenterId)

// The drive times as one household sees them.
pub type Surroundings {
  from_home: [Drive],
  from_work: [Drive],
  from_center: [List<Drive>],
  commute: Drive,
}

pub fn DriveTimes.around(self, household: Household) -> Surroundings {
  @find_around(household) else panic("the town has no such household")
}

// A household that doesn't commute is taken to work at home.
pub fn DriveTimes.find_around(self, household: Household) -> Surroundings? {
  home = household.home
  workplace = household.commute?.workplace else home
  Surroundings {
    from_home: try @from_junction.get(home),
    from_work: try @from_junction.get(workplace),
    from_center: @from_center,
    commute: if workplace == home {
      Drive { there: 0, back: 0 }
    } else {
      try @commutes.get((home, workplace))
    },
  }
}

// The time that the quickest drive takes.
pub fn Surroundings.drive(self, from: Place, to: Place) -> Seconds {
  @find_drive(from, to) else panic("the town has no such center")
}

pub fn Surroundings.find_drive(self, from: Place, to: Place) -> Seconds? {
  match (from, to) {
    (:home, :home) | (:work, :work) => 0
    (:home, :work) => @commute.there
    (:work, :home) => @commute.back
    (:home, :center(center)) => @from_home.get(center)?.there
    (:center(center), :home) => @from_home.get(center)?.back
    (:work, :center(center)) => @from_work.get(center)?.there
    (:center(center), :work) => @from_work.get(center)?.back
    (:center(first), :center(second)) => (try @from_center.get(first)).get(second)?.there
  }
}
