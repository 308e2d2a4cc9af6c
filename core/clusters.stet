// Splits the steps of some equations into clusters, in each of which cells can be tried separately.
//
// Two clusters share at most one name, and there's no other way round from one to the other. Once
// every cell of that name has passed its trial in one of them, that one accepts any set of those
// cells. So a trial in the other never has to go there. And in a cluster that has no loop, every
// cell that's left by passing whole sets through would pass its trial.

import graph { Graph }
import ./cells { Cells }
import ./syntax { Step }

// `of_step` numbers each operation's cluster. `loops` lists, for each step, the clusters that use
// it and have a loop, with the cheapest first. A trial's cost goes by the runs in its cluster's
// sets.
pub data Clusters { of_step: List<Size>, loops: List<List<Size>>, costs: List<Int> }

pub type Cluster { pub readonly number: Size, of_step: [Size] }

pub fn Clusters.cluster(self, number: Size) -> Cluster { Cluster { number, of_step: @of_step } }

pub fn Cluster.has(self, at: Size) -> Bool { @of_step[at] == @number }

pub fn Clusters.lowest_cost(self, at: Size) -> Int {
  if @loops[at].first() is some(cluster) { @costs[cluster] } else { 0 }
}

pub fn of<n>(steps: [Step], sets: [Cells<n>]) -> Clusters {
  // A step with just one cell passes nothing on, so it's no link.
  is_fixed = sets.map(cells => cells.count() == 1)
  var links = List<Link>()
  for user, step in steps {
    for operand in operands(step) {
      if not is_fixed[operand] { links.push(Link { user, operand }) }
    }
  }

  of_step = numbered(steps, links)

  // A cluster has a loop if it uses some step twice.
  var uses = Set<(Size, Size)>(), has_loop = List.filled(steps.size, false)
  var costs = List.filled(steps.size, 0)
  for link in links {
    cluster = of_step[link.user]
    if uses.has((cluster, link.operand)) { has_loop[cluster] = true }
    uses.add((cluster, link.operand))
    costs[cluster] += sets[link.operand].run_count()
  }

  var loops = List.filled(steps.size, List<Size>())
  for (cluster, operand) in uses {
    if has_loop[cluster] { loops[operand].push(cluster) }
  }

  for edit list in loops { list.sort_by(cluster => costs[cluster]) }
  Clusters { of_step, loops, costs }
}

data Link { user: Size, operand: Size }

fn operands(step: Step) -> List<Size> {
  match step {
    :constant(_) | :named(_) => []
    :negate(x) | :power(x, _) => [x]
    :binary(_, a, b) => [a, b]
  }
}

// Returns a number for each step's cluster. In a depth-first search, a step is in the same one as
// its parent, unless that's a name and nothing from the step down has a link to above that name.
fn numbered(steps: [Step], links: [Link]) -> List<Size> {
  var neighbors = List.filled(steps.size, List<Int>())
  for link in links {
    neighbors[link.user].push(link.operand)
    neighbors[link.operand].push(link.user)
  }

  // Steps are ranked as the search leaves them, so each one's ancestors rank above it.
  order = Graph.of_lists(neighbors).postorder(List.filled_by(steps.size, at => at))
  var rank = List.filled(steps.size, 0)
  for position, at in order { rank[at] = position }

  var parents = List<Int?>.filled(steps.size, none), highest_link = copy rank
  for at in order {
    above = neighbors[at].filter(other => rank[other] > rank[at])
    for other in above { highest_link[at] = max(highest_link[at], rank[other]) }
    parent = above.min_by(other => rank[other]) else continue
    parents[at] = parent
    highest_link[parent] = max(highest_link[parent], highest_link[at])
  }

  var clusters: List<Size> = List.filled_by(steps.size, at => at)
  for _, at in reverse order {
    parent = parents[at] else continue
    if steps[parent] is not :named(_) or highest_link[at] > rank[parent] {
      clusters[at] = clusters[parent]
    }
  }

  clusters
}
