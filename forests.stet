// Divides an undirected graph's edges among forests.

pub module

import ./multigraph

pub type Edge = multigraph.Edge
pub type Graph = multigraph.Graph
pub type NoSuchNode = multigraph.NoSuchNode
pub type TooLarge = multigraph.TooLarge
