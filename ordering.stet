// Chooses the order in which the edges are inserted. Any order gives as full a result, but a poor
// one can take hundreds of times as long.
//
// In a tree, each node but the root owns one edge, the one to its parent. So the edges are shared
// out evenly among their ends, and then inserted in rounds that take one from each owner. A round
// is nearly a forest as it is, which leaves few edges that need a search.

import random
import sorted
import ./multigraph { Graph, max_count }
import ./proofs/merging { is_among }

// Evening out a long, thin graph could take very many sweeps, so the searches do what's left.
const max_sweeps = 300

// An edge, and the end that it's been given to.
data Share { edge: u32, owner: u32, other: u32 }

data Turn { round: u32, edge: u32 }

data Ranked { rank: Int, place: u32, edge: u32 }

spec fn are_within(shares: [Share], graph: Graph) -> Bool {
  shares.size <= max_count and every share in shares {
    share.edge < graph.edges.size
      and share.owner < graph.node_count
      and share.other < graph.node_count
  }
}

// Each of the graph's edges is listed once.
pub spec fn is_order_of(graph: Graph, order: [u32]) -> Bool {
  order.all_distinct(edge => edge)
    and (every edge in order { edge < graph.edges.size })
    and every edge in 0..graph.edges.size { is_among(order, edge) }
}

pub fn insertion_order(graph: Graph) -> List<u32> {
  claim is_order_of(graph, result) and result.size == graph.edges.size
  claim never panics
  claim terminates

  // Edges often come sorted, which would put many small loops in each round. The seed is fixed, so
  // that a graph always gets the same answer.
  var order = List.filled_by(graph.edges.size, edge => u32(edge)), rng = random.new(0)
  rng.shuffle(edit order)

  round_of = rounds(graph, order)
  var turns = order.map(edge => Turn { round: round_of[edge], edge })

  // With one of std's own sorts, the package's proofs would rest on a claim that's only assumed.
  sorted.sort_unstable(edit turns, (a, b) => a.round > b.round)
  turns.map(turn => turn.edge)
}

pub spec fn is_by_rank(ranks: [Int], order: [u32]) -> Bool {
  every later in 0..order.size {
    every earlier in 0..later { ranks[order[earlier]] <= ranks[order[later]] }
  }
}

// The edges from the lowest rank to the highest. Those that tie keep the order that they're in.
pub fn order_by_rank(graph: Graph, tie_order: [u32], ranks: [Int]) -> List<u32> {
  proved require ranks.size == graph.edges.size,
    is_order_of(graph, tie_order),
    tie_order.size <= max_count
  claim is_order_of(graph, result) and is_by_rank(ranks, result)
  claim never panics
  claim terminates

  entries = List.filled_by(tie_order.size, place => {
    Ranked { rank: ranks[tie_order[place]], place: u32(place), edge: tie_order[place] }
  })

  heap_sorted(entries).map(entry => entry.edge)
}

// `sort_unstable` doesn't claim that its result is in order, and std's sorts have assumed claims.
fn heap_sorted(entries: [Ranked]) -> List<Ranked> {
  claim is_permutation(result, entries)
  claim every later in 0..result.size {
    every earlier in 0..later { result[earlier].rank <= result[later].rank }
  }

  claim never panics
  claim terminates

  var waiting = Heap.of(copy entries, comes_before), done = List<Ranked>()
  while waiting.pop(comes_before) is some(next) {
    invariant is_heap(waiting.items(), comes_before)
      and is_permutation(done + waiting.items(), entries)
    invariant every entry in done {
      every other in waiting.items() { entry.rank <= other.rank }
    }

    decreases waiting.size

    done.push(next)
  }

  done
}

fn comes_before(a: Ranked, b: Ranked) -> Bool {
  a.rank < b.rank or (a.rank == b.rank and a.place < b.place)
}

// Each edge's round. They count down to 1, so the densest parts begin first and all end together.
fn rounds(graph: Graph, order: [u32]) -> List<u32> {
  proved require order.size <= max_count, every edge in order { edge < graph.edges.size }
  claim result.size == graph.edges.size
  claim never panics
  claim terminates

  var shares = List<Share>()
  for edge in order {
    (a, b) = graph.edges[edge]
    if a != b { shares.push(Share { edge, owner: u32(a), other: u32(b) }) }
  }

  even_out(edit shares, graph)

  var round_of = List.filled(graph.edges.size, u32(0))
  var dealt = List.filled(graph.node_count, u32(0))
  for Share { edge, owner, .. } in shares {
    dealt[owner] += 1
    round_of[edge] = dealt[owner]
  }

  round_of
}

// Hands each edge to its other end if that owns fewer. Where it owns just one fewer, that gains
// nothing, but lets a surplus wander to meet a shortage.
fn even_out(edit shares: [Share], graph: Graph) {
  proved require are_within(shares, graph)
  claim are_within(shares, graph)
  claim never panics
  claim terminates

  var loads = List.filled(graph.node_count, u32(0))
  for share in shares { loads[share.owner] += 1 }

  for _ in 0..max_sweeps {
    var has_gained = false
    for edit share in shares {
      // The loads stay true, so none overflows.
      invariant every node, load in loads { load == shares.count(each => each.owner == node) }

      gap = Int(loads[share.owner]) - loads[share.other]
      if gap > 1 { has_gained = true }
      if gap > 0 {
        loads[share.owner] -= 1
        loads[share.other] += 1
        swap(edit share.owner, edit share.other)
      }
    }

    if not has_gained { break }
  }
}
