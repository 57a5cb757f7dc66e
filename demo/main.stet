// A program that uses the package. It plans a network of two campuses, with three buildings each.

import forests { Edge, Graph }

const buildings: List<Text> = ["Ash", "Beech", "Cedar", "Delta", "Estuary", "Fjord"]

const inland: List<Edge> = [(0, 1), (0, 1), (0, 1), (1, 2), (1, 2), (1, 2), (0, 2), (0, 2), (0, 2)]
const coastal: List<Edge> = [(3, 4), (3, 4), (3, 4), (4, 5), (4, 5), (3, 5), (3, 5)]
const between: List<Edge> = [(2, 3), (0, 5)]
const cables: List<Edge> = inland + coastal + between

fn print_forests(kind: Str, lists: [List<Size>]) {
  for at, list in lists {
    names = list.map(cable => "{buildings[cables[cable].0]}-{buildings[cables[cable].1]}")
    Console.print("{kind} {at + 1}: {names.join(", ")}")
  }
}

fn names_of(nodes: [Int]) -> Text { nodes.map(node => buildings[node]).join(", ") }

fn show_trees(network: Graph) {
  forests.Packing { trees, partition } = forests.pack_trees(network)
  print_forests("Tree", trees)

  nodes = List.filled_by(buildings.size, node => node)
  parts = nodes.group_by(node => partition.part_of[node]).values().map(part => names_of(part))
  needed = (trees.size + 1) * (partition.part_count - 1)
  Console.print("Only {partition.crossing_count} cables cross between {parts.join(" | ")}.")
  Console.print("{trees.size + 1} trees would need {needed}.")
}

fn show_layers(network: Graph) {
  forests.Layering { layers, cluster } = forests.split_into_layers(network)
  print_forests("Layer", layers)

  dense = cluster else return
  room = (layers.size - 1) * (dense.nodes.size - 1)
  Console.print("{dense.edge_count} cables run among {names_of(dense.nodes)}.")
  Console.print("{layers.size - 1} layers could only hold {room}.")
}

fn main() {
  network = Graph(buildings.size, cables)
  show_trees(network)
  Console.print("")
  show_layers(network)
}
