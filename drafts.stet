// Drafts the forests: guesses which edges they'll hold, and in what order those will mostly have
// room as they are. The answer is right whatever the guess, but a good one leaves few searches.
//
// ordering.stet explains owners and rounds, and how a draft is combined with the insertion order.
//
// The draft lets each node but the root own an edge for every forest, and accepts each edge in turn
// if it can be given an owner. If both its ends are full, one of them passes an edge to that edge's
// other end, and so on to a node that has room. That's far quicker than a chain of swaps, since it
// ignores loops. For the same reason it accepts too many edges in a dense part that doesn't have
// the root, but only one for each forest.

import random
import ./multigraph { Graph, max_count }
import ./slots { Slots }

// Without a draft, the searches take longer the more forests there are. When timed on lines and
// grown networks, a draft breaks even at about this many, and is ten times as quick at 256.
const max_undrafted = 16

// The edges are a tight fit if they exceed the forests' room by at most one part in this many.
// Nearly all of them then have to go in, so the searches are long even with few forests, and a
// draft makes layering a network with hubs three times as quick. A tenth is only a rough cutoff.
const tight_fit = 10

// An owner's shares are roughly in the order that they came, which suits a wide mesh. With more
// forests than this they're shuffled, since long runs of parallel edges would close many loops.
const max_unshuffled = 256

// An edge that a node owns, and the edge's other end.
data Share { edge: u32, other: u32 }

data Owner {
  load: u32 = 0,

  // The share to try next. They take turns, so that no search starts with those that are used up.
  next: u32 = 0,

  // The most full nodes that a search has had to pass after this one.
  distance: u32 = 0,

  // No passing of edges can make room here.
  is_stuck: Bool = false,

  is_visited: Bool = false,
}

// A node that could be given a share. The first visits are to the new edge's ends, at depth 0. Any
// other would empty a `slot` of the node in the visit `cause`.
data Visit {
  node: u32,
  share: Share,
  depth: u32 = 0,
  cause: Size = 0,
  slot: u32 = 0,
  tried: u32 = 0,
}

// A visit with shares still to try, and an estimate of the whole way to room through it.
data Lead { estimate: Int, visit: Size }

type Draft {
  graph: read Graph,
  slots: Slots,
  owners: List<Owner>,

  // A node's shares fill its first slots.
  shares: List<Share>,

  // Scratch space for a search.
  visits: List<Visit> = [],
  leads: Heap<Lead> = Heap(),
}

spec fn Draft.is_valid(self) -> Bool {
  @slots.node_count() == @graph.node_count
    and @owners.size == @graph.node_count
    and @shares.size == @slots.total()
    and (every node, owner in @owners { owner.load <= @slots.width(node) })
    and (every share in @shares { is_share_of(@graph, share) })
    and every at, visit in @visits { is_visit_of(@graph, visit, at, @shares.size) }
}

spec fn is_share_of(graph: Graph, share: Share) -> Bool {
  share.edge < graph.edges.size and share.other < graph.node_count
}

spec fn is_visit_of(graph: Graph, visit: Visit, at: Int, slot_count: Int) -> Bool {
  visit.node < graph.node_count
    and is_share_of(graph, visit.share)
    and (visit.depth == 0 or (visit.cause < at and visit.slot < slot_count))
}

// Whether a draft is likely to take less time than the searches that it saves in a fill. That's so
// with many forests, or with few edges to spare.
pub fn is_worth_drafting(graph: Graph, count: Size) -> Bool {
  proved require count <= max_count

  room = count * graph.node_count
  count > max_undrafted or graph.edges.size <= room + room / tight_fit
}

// Drafts `count` forests from some edges, of which the earlier are preferred.
pub fn draft(graph: Graph, edges: [u32], count: Size) -> List<u32> {
  proved require every edge in edges { edge < graph.edges.size }
  claim every edge in result { edge < graph.edges.size }
  claim never panics
  claim terminates

  if edges.is_empty() { return [] }

  var plan = Draft(graph, count)
  for edge in edges { plan.offer(edge) }

  plan.into_rounds(count)
}

fn Draft.new(graph: Graph, count: Size) -> Draft {
  proved require graph.edges.size > 0
  claim result.is_valid() and result.graph == graph
  claim never panics

  // The node with the most edges is the likeliest to be in the densest part.
  root = graph.degrees().find_max_by(degree => degree) else never
  slots = Slots(graph, count)
  Draft {
    graph,
    owners: List.filled_by(graph.node_count, node => Owner { is_stuck: node == root }),
    shares: List.filled(slots.size(), Share { edge: 0, other: 0 }),
    slots,
  }
}

fn Draft.has_room(self, node: Size) -> Bool {
  proved require node < @owners.size, @owners.size == @slots.node_count()

  not @owners[node].is_stuck and @owners[node].load < @slots.count_for(node)
}

// Gives an edge an owner, if there's any way to.
fn Draft.offer(edit self, edge: u32) {
  proved require @is_valid(), edge < @graph.edges.size
  claim @is_valid() and @graph == old @graph
  claim never panics
  claim terminates

  (a, b) = @graph.edges[edge]
  if a == b { return }

  (lighter, heavier) = if @owners[a].load <= @owners[b].load { (a, b) } else { (b, a) }
  has_found = @find_room(edge, u32(lighter), u32(heavier))
  depth = @visits.last()?.depth else return
  for visit in @visits {
    edit owner = @owners[visit.node]
    owner.is_visited = false
    if not has_found {
      owner.is_stuck = true
    } else if visit.depth < depth and visit.tried > 0 {
      owner.distance = max(owner.distance, depth - visit.depth - 1)
    }
  }

  if has_found { @pass_shares() }
}

// Visits nodes until one has room, and returns whether one did. This is an A* search, whose
// estimates come from the searches before it.
fn Draft.find_room(edit self, edge: u32, a: u32, b: u32) -> Bool {
  proved require @is_valid(), edge < @graph.edges.size, a < @graph.node_count, b < @graph.node_count
  claim @is_valid() and @graph == old @graph
  claim if result { @visits.last() is some(last) and @has_room(last.node) }
  claim never panics
  claim terminates

  @visits.clear()
  @leads.clear()
  if @reach(Visit { node: a, share: Share { edge, other: b } }) { return true }
  if @reach(Visit { node: b, share: Share { edge, other: a } }) { return true }

  // Each pass uses up a share or a lead.
  for pass in 0..@shares.size + @owners.size {
    invariant @is_valid() and @graph == old @graph
    invariant every visit in @visits { visit.depth <= pass }

    cause = @leads.peek()?.visit else break
    Visit { node, depth, tried, .. } = @visits[cause]
    Owner { load, next, .. } = @owners[node]
    if tried >= load {
      _ = @leads.pop(is_better)
      continue
    }

    turn = if next < load { next } else { 0 }
    @owners[node].next = turn + 1
    @visits[cause].tried += 1
    slot = u32(@slots.of(turn, node))
    Share { edge: passed, other } = @shares[slot]
    share = Share { edge: passed, other: node }
    if @reach(Visit { node: other, share, depth: depth + 1, cause, slot }) { return true }
  }

  false
}

// Makes a visit, if it could help, and returns whether the node has room. If not, it's a lead.
fn Draft.reach(edit self, visit: Visit) -> Bool {
  proved require @is_valid(), is_visit_of(@graph, visit, @visits.size, @shares.size)
  proved require every lead in @leads.items() { lead.visit < @visits.size }
  claim @is_valid() and @graph == old @graph and @shares == old @shares
  claim @visits == old @visits + [visit] or (@visits == old @visits and not result)
  claim every lead in @leads.items() { lead.visit < @visits.size }
  claim if result { @has_room(visit.node) }
  claim never panics

  Owner { distance, is_stuck, is_visited, .. } = @owners[visit.node]
  if is_stuck or is_visited { return false }

  @visits.push(visit)
  if @has_room(visit.node) { return true }

  // Counting the distance twice gives up the shortest way, for a quicker search.
  estimate = visit.depth + 2 * Int(distance)
  @leads.push(Lead { estimate, visit: @visits.size - 1 }, is_better)
  @owners[visit.node].is_visited = true
  false
}

fn is_better(a: Lead, b: Lead) -> Bool {
  a.estimate < b.estimate or (a.estimate == b.estimate and a.visit > b.visit)
}

// Gives the last visit's node its share, and so on back to an end of the new edge.
fn Draft.pass_shares(edit self) {
  proved require @is_valid()
  proved require @visits.last() is some(last) and @owners[last.node].load < @slots.width(last.node)
  claim @is_valid() and @graph == old @graph
  claim never panics
  claim terminates

  var at = @visits.size - 1
  node = @visits[at].node
  @shares[@slots.of(@owners[node].load, node)] = @visits[at].share
  @owners[node].load += 1
  while @visits[at].depth > 0 {
    decreases at

    Visit { cause, slot, .. } = @visits[at]
    @shares[slot] = @visits[cause].share
    at = cause
  }
}

// The edges in rounds. A node that owns fewer joins in later, so that they all end together.
fn Draft.into_rounds(edit self, count: Size) -> List<u32> {
  proved require @is_valid()
  claim every edge in result { edge < (old @graph).edges.size }
  claim never panics
  claim terminates

  // Going from the last round to the first, owners only ever drop out.
  var nodes = List.filled_by(@graph.node_count, node => u32(node))
  var edges = List<u32>(), rng = random.new(0)
  for round in 0..count {
    invariant @is_valid() and @graph == old @graph
    invariant every node in nodes { node < @graph.node_count }

    nodes.retain(node => @owners[node].load > round)
    for node in nodes {
      last = @owners[node].load - 1 - round
      turn = if count > max_unshuffled { rng.between(0, last) } else { last }
      edges.push(@shares[@slots.of(turn, node)].edge)
      @shares[@slots.of(turn, node)] = @shares[@slots.of(last, node)]
    }
  }

  edges.reverse()
  edges
}
