// Sites on a map with about ten candidate links each.

import forests { Edge, Graph }
import random

// Where the sites are, and which of them could be linked.
pub type Layout =
  | country    // Sites anywhere in a square, with links to those nearby.
  | far_links  // The same sites, with links to any others.
  | grid       // Sites in rows and columns, so that many distances tie.
  | coast      // A long, thin strip.
  | ring_road
  | towns  // Crowds of sites, with a few links between them.
  | line   // Each site links to the next ten.

pub data Site { x: Int, y: Int }

pub data SiteMap { graph: Graph, sites: List<Site> }

const links_per_site = 10

// The distance between neighboring sites, roughly.
const spacing = 1_000

pub fn Layout.draw(self, edit rng: random.Rng, site_count: Int) -> SiteMap {
  sites = List.filled_by(site_count, at => place(self, edit rng, at, site_count))
  edges = match self {
    :country | :grid | :coast | :ring_road => nearest_links(sites, links_per_site)
    :far_links => drawn_links(edit rng, site_count, links_per_site)
    :towns => nearest_links(sites, links_per_site - 1) + drawn_links(edit rng, site_count, 1)
    :line => links_in_line(site_count)
  }

  SiteMap { graph: Graph(site_count, edges), sites }
}

fn place(layout: Layout, edit rng: random.Rng, at: Int, site_count: Int) -> Site {
  side = site_count.isqrt()
  match layout {
    :country | :far_links => Site { x: rng.below(side * spacing), y: rng.below(side * spacing) }
    :grid => Site { x: at % side * spacing, y: at / side * spacing }
    :coast => Site { x: at * spacing / 3 + rng.below(spacing), y: rng.below(3 * spacing) }
    :ring_road => {
      radius = F64(site_count * spacing / 6)
      angle = (360.0 * F64(at) / F64(site_count)).to_radians()
      Site { x: rounded(radius * angle.cos()), y: rounded(radius * angle.sin()) }
    }

    :towns => {
      town = at % side
      x = town % 10 * side + rng.below(side / 10 + town)
      Site { x: x * spacing, y: town / 10 * side * spacing + rng.below(10 * spacing) }
    }

    :line => Site { x: at, y: 0 }
  }
}

fn rounded(value: F64) -> Int { value.round().to_int() else panic("the map is small") }

pub fn distance(a: Site, b: Site) -> Int { ((a.x - b.x).pow(2) + (a.y - b.y).pow(2)).isqrt() }

// Each site in turn links to the nearest few that it has no link to yet. It only looks at those
// that are close to it from west to east, which keeps a large map quick to draw.
fn nearest_links(sites: [Site], count: Int) -> List<Edge> {
  eastward = List.filled_by(sites.size, site => site).sorted_by(site => sites[site].x)
  reach = 4 * sites.size.isqrt()
  var links = Set<Edge>()
  for at, a in eastward {
    var near = eastward[max(at - reach, 0)..min(at + reach, sites.size)].map(
      b => (distance(sites[a], sites[b]), b)
    )
    near.sort_by_int(((length, _)) => length)

    goal = links.size + count
    for (_, b) in near {
      if links.size == goal { break }
      if a != b { links.add((min(a, b), max(a, b))) }
    }
  }

  links.keys()
}

fn drawn_links(edit rng: random.Rng, site_count: Int, count: Int) -> List<Edge> {
  List.filled_by(site_count * count, at => {
    (at / count, (at / count + rng.between(1, site_count - 1)) % site_count)
  })
}

fn links_in_line(site_count: Int) -> List<Edge> {
  var edges = List<Edge>()
  for a in 0..site_count {
    for b in a + 1..min(a + links_per_site + 1, site_count) { edges.push((a, b)) }
  }

  edges
}
