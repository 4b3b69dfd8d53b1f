// Chooses a site for each free step by a minimum cut.
import graph
import ./steps { Id }
import ./syntax { Site }

// The step that makes a value, and the steps that use it. Unless they're all at one site, the value
// is sent, and it's sent once however many of them need it.
pub data Group { members: List<Id>, cost: Int } where cost > 0

pub fn cost(groups: [Group], sites: [Site]) -> i128 {
  groups.sum(group => {
    is_parted = group.members.any(id => sites[id] != sites[group.members[0]])
    if is_parted { i128(group.cost) } else { 0 }
  })
}

// The numbers of the network's nodes.
const source = 0
const sink = 1
const first_step = 2

const uncuttable: i128 = 1 << 120

// Returns sites that agree with `fixed` and cost the least. In a tie, a step stays at the edge.
pub fn cheapest_sites(groups: [Group], fixed: [Site?]) -> List<Site> {
  claim result.size == fixed.size
  claim every id, site in fixed { site is none or site == result[id] }

  is_at_origin = source_side(groups.filter(group => is_undecided(group, fixed)), fixed)
  List<Site>.filled_by(fixed.size, id => {
    fixed[id] else if is_at_origin[first_step + id] { Site.origin } else { Site.edge }
  })
}

fn is_undecided(group: Group, fixed: [Site?]) -> Bool {
  sites = group.members.map(id => fixed[id])
  sites.has(none) and not (sites.has(:edge) and sites.has(:origin))
}

// The source stands for all that's fixed at the origin, and the sink for the edge. Each group is
// one edge of the network, which all its members lead into and out of, so parting any two cuts it.
fn source_side(groups: [Group], fixed: [Site?]) -> List<Bool> {
  total = groups.sum(group => i128(group.cost))
  var edges = List<(Int, Int)>(), capacities = List<i128>(), node_count = first_step + fixed.size
  for group in groups {
    (entrance, exit) = (node_count, node_count + 1)
    node_count += 2
    edges.push((entrance, exit))
    capacities.push(group.cost)
    for node in Set.of(group.members.map(id => node_of(id, fixed[id]))) {
      edges.extend([(node, entrance), (exit, node)])
      capacities.extend([uncuttable, uncuttable])
    }
  }

  after_max_flow(node_count, edges, capacities, total)
}

// Flags the nodes that the source could still send more to. The flow is at most `limit`.
//
// The library's capacities have 32 bits. So a larger flow is first sent in larger units, and then
// what's left is, which is less than a unit for each edge.
fn after_max_flow(
  node_count: Int,
  take edges: List<(Int, Int)>,
  take capacities: List<i128>,
  limit: i128,
) -> List<Bool> {
  unit = limit / (1 << 31) + 1
  network =
    graph.Network.from_edges(node_count, edges) else panic("the network has over 2^30 edges")
  flow = network.max_flow(source, sink, capacities.map(room => {
    u32.of(room / unit) else u32.max_value()
  }))

  if unit == 1 { return flow.is_source_side }
  left_over = unit * edges.size
  for at, units in flow.edge_flows {
    if units == 0 { continue }
    capacities[at] -= unit * units
    edges.push((edges[at].1, edges[at].0))
    capacities.push(unit * units)
  }

  after_max_flow(node_count, edges, capacities, left_over)
}

fn node_of(id: Id, fixed: Site?) -> Int {
  match fixed {
    some(:origin) => source
    some(:edge) => sink
    none => first_step + id
  }
}
