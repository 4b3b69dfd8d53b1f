// Chooses a site for each free step by a minimum cut.
import graph
import ./steps { Id }
import ./syntax { Site }

// The step that makes a value, and the steps that use it. Unless they're all at one site, the value
// is sent, and it's sent once however many of them need it.
pub data Group { members: List<Id>, cost: Int } where cost > 0

pub fn cost(groups: [Group], sites: [Site]) -> i128 {
  groups.sum(group => {
    is_parted = group.members.any(id => sites[id] != sites[group.members[0]])
    if is_parted { i128(group.cost) } else { 0 }
  })
}

// The numbers of the network's nodes.
const source = 0
const sink = 1
const first_step = 2

const uncuttable = u32.max_value()

// Returns sites that agree with `fixed` and cost the least. In a tie, a step stays at the edge.
pub fn cheapest_sites(groups: [Group], fixed: [Site?]) -> List<Site> {
  claim result.size == fixed.size
  claim every id, site in fixed { site is none or site == result[id] }

  is_at_origin = source_side(groups.filter(group => is_undecided(group, fixed)), fixed)
  List<Site>.filled_by(fixed.size, id => {
    fixed[id] else if is_at_origin[first_step + id] { Site.origin } else { Site.edge }
  })
}

fn is_undecided(group: Group, fixed: [Site?]) -> Bool {
  sites = group.members.map(id => fixed[id])
  sites.has(none) and not (sites.has(:edge) and sites.has(:origin))
}

// The source stands for all that's fixed at the origin, and the sink for the edge. Each group is
// one edge of the network, which all its members lead into and out of, so parting any two cuts it.
fn source_side(groups: [Group], fixed: [Site?]) -> List<Bool> {
  // Capacities have 32 bits, so costs that add up to over 2 GB are counted in larger units.
  unit = Int(groups.sum(group => i128(group.cost)) / (1 << 31)) + 1

  var edges = List<(Int, Int)>(), capacities = List<u32>(), node_count = first_step + fixed.size
  for group in groups {
    (entrance, exit) = (node_count, node_count + 1)
    node_count += 2
    edges.push((entrance, exit))
    capacities.push(u32(group.cost.ceil_div(unit)))
    for node in Set.of(group.members.map(id => node_of(id, fixed[id]))) {
      edges.extend([(node, entrance), (exit, node)])
      capacities.extend([uncuttable, uncuttable])
    }
  }

  network =
    graph.Network.from_edges(node_count, edges) else panic("the network has over 2^30 edges")
  network.max_flow(source, sink, capacities).is_source_side
}

fn node_of(id: Id, fixed: Site?) -> Int {
  match fixed {
    some(:origin) => source
    some(:edge) => sink
    none => first_step + id
  }
}
