// Chooses the order in which the edges are inserted. Any order gives as full a result, but a poor
// one can take hundreds of times as long.
//
// In a tree, each node but the root *owns* one edge, the one to its parent. So a *round* that takes
// one edge from each owner is nearly a forest as it is, and leaves few edges that need a search.
//
// Two orders are made from such rounds.
// - The insertion order, here, has every edge, and gives each node about as many as its neighbors.
//   It's worked out once, and serves for any number of forests. But its rounds are rough, and the
//   searches that they leave add up when there are many forests or few edges to spare.
// - A draft (drafts.stet) is for one number of forests, and has only the edges that they're likely
//   to hold. Its rounds fit far better, but it's made afresh for each number.
//
// The insertion order is made first, and is sorted by rank for the cheapest trees. A draft picks
// its edges from that order, and they go into the forests first. The order then supplies the rest.

import random
import sorted
import ./multigraph { Graph, max_count }
import ./proofs/lists { is_among }

// Evening out a long, thin graph could take very many sweeps, so the searches do what's left.
const max_sweeps = 300

// An edge, and the end that it's been given to.
data OwnedEdge { edge: u32, owner: u32, other: u32 }

data Turn { round: u32, edge: u32 }

data Ranked { rank: Int, place: u32, edge: u32 }

spec fn are_within(owned: [OwnedEdge], graph: Graph) -> Bool {
  owned.size <= max_count and every each in owned {
    each.edge < graph.edges.size and each.owner < graph.node_count and each.other < graph.node_count
  }
}

// Each of the graph's edges is listed once.
pub spec fn is_order_of(graph: Graph, order: [u32]) -> Bool {
  order.all_distinct(edge => edge)
    and (every edge in order { edge < graph.edges.size })
    and every edge in 0..graph.edges.size { is_among(order, edge) }
}

pub fn insertion_order(graph: Graph) -> List<u32> {
  claim is_order_of(graph, result) and result.size == graph.edges.size
  claim never panics
  claim terminates

  // Edges often come sorted, which would put many small loops in each round. The seed is fixed, so
  // that a graph always gets the same answer.
  var order = List.filled_by(graph.edges.size, edge => u32(edge)), rng = random.new(0)
  rng.shuffle(edit order)

  round_of = rounds(graph, order)
  var turns = order.map(edge => Turn { round: round_of[edge], edge })

  // With one of std's own sorts, the package's proofs would rest on a claim that's only assumed.
  sorted.sort_unstable(edit turns, (a, b) => a.round > b.round)
  turns.map(turn => turn.edge)
}

pub spec fn is_by_rank(ranks: [Int], order: [u32]) -> Bool {
  every later in 0..order.size {
    every earlier in 0..later { ranks[order[earlier]] <= ranks[order[later]] }
  }
}

// The edges from the lowest rank to the highest. Those that tie keep the order that they're in.
pub fn order_by_rank(graph: Graph, tie_order: [u32], ranks: [Int]) -> List<u32> {
  proved require ranks.size == graph.edges.size,
    is_order_of(graph, tie_order),
    tie_order.size <= max_count
  claim is_order_of(graph, result) and is_by_rank(ranks, result)
  claim never panics
  claim terminates

  entries = List.filled_by(tie_order.size, place => {
    Ranked { rank: ranks[tie_order[place]], place: u32(place), edge: tie_order[place] }
  })

  heap_sorted(entries).map(entry => entry.edge)
}

// `sort_unstable` doesn't claim that its result is in order, and std's sorts have assumed claims.
fn heap_sorted(entries: [Ranked]) -> List<Ranked> {
  claim is_permutation(result, entries)
  claim every later in 0..result.size {
    every earlier in 0..later { result[earlier].rank <= result[later].rank }
  }

  claim never panics
  claim terminates

  var waiting = Heap.of(copy entries, comes_before), done = List<Ranked>()
  while waiting.pop(comes_before) is some(next) {
    invariant is_heap(waiting.items(), comes_before)
      and is_permutation(done + waiting.items(), entries)
    invariant every entry in done {
      every other in waiting.items() { entry.rank <= other.rank }
    }

    decreases waiting.size

    done.push(next)
  }

  done
}

fn comes_before(a: Ranked, b: Ranked) -> Bool {
  a.rank < b.rank or (a.rank == b.rank and a.place < b.place)
}

// Each edge's round. They count down to 1, so the densest parts begin first and all end together.
fn rounds(graph: Graph, order: [u32]) -> List<u32> {
  proved require order.size <= max_count, every edge in order { edge < graph.edges.size }
  claim result.size == graph.edges.size
  claim never panics
  claim terminates

  var owned = List<OwnedEdge>()
  for edge in order {
    (a, b) = graph.edges[edge]
    if a != b { owned.push(OwnedEdge { edge, owner: u32(a), other: u32(b) }) }
  }

  even_out(edit owned, graph)

  var round_of = List.filled(graph.edges.size, u32(0))
  var dealt = List.filled(graph.node_count, u32(0))
  for OwnedEdge { edge, owner, .. } in owned {
    dealt[owner] += 1
    round_of[edge] = dealt[owner]
  }

  round_of
}

// Hands each edge to its other end if that owns fewer. Where it owns just one fewer, that gains
// nothing, but lets a surplus wander to meet a shortage.
fn even_out(edit owned: [OwnedEdge], graph: Graph) {
  proved require are_within(owned, graph)
  claim are_within(owned, graph)
  claim never panics
  claim terminates

  var loads = List.filled(graph.node_count, u32(0))
  for each in owned { loads[each.owner] += 1 }

  for _ in 0..max_sweeps {
    var has_gained = false
    for edit each in owned {
      // The loads stay true, so none overflows.
      invariant every node, load in loads { load == owned.count(one => one.owner == node) }

      gap = Int(loads[each.owner]) - loads[each.other]
      if gap > 1 { has_gained = true }
      if gap > 0 {
        loads[each.owner] -= 1
        loads[each.other] += 1
        swap(edit each.owner, edit each.other)
      }
    }

    if not has_gained { break }
  }
}
