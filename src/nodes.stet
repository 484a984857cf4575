// Makes a node of each cluster in each cell.

import ./clusters { Density, are_clusters, clusters }
import ./cover { Cell, are_distinct }
import ./distances { Matrix, is_matrix_of }
import ./lists { is_ascending }
import ./nerve { Node }

// Whether every node is in one of the cells, and each cell's nodes are its clusters.
pub spec fn are_nodes(nodes: [Node], cells: [Cell], density: Density, matrix: Matrix) -> Bool {
  opaque
  (every node in nodes {
    any cell in cells { is_in(node, cell) }
  })
    and every cell in cells {
      are_clusters(members_in(cell, nodes), cell.items, density, matrix)
    }
}

// If no neighbors are needed, each item of a cell is in a node.
pub proof fn no_item_is_left_out(nodes: [Node], cells: [Cell], density: Density, matrix: Matrix) {
  require are_nodes(nodes, cells, density, matrix) and density.min_neighbors == 0
  claim every cell in cells {
    every item in cell.items {
      any node in nodes { node.members.has(item) }
    }
  }

  prove every cell in cells {
    every item in cell.items {
      any members in members_in(cell, nodes) { members.has(item) }
    }
  } by {
    prove are_clusters(members_in(cell, nodes), cell.items, density, matrix)
  }
}

// Each member of a node is in a cell.
pub proof fn no_item_is_added(nodes: [Node], cells: [Cell], density: Density, matrix: Matrix) {
  require are_nodes(nodes, cells, density, matrix)
  claim every node in nodes {
    every item in node.members {
      any cell in cells { cell.items.has(item) }
    }
  }

  prove every cell in cells {
    every members in members_in(cell, nodes) {
      every item in members { cell.items.has(item) }
    }
  } by {
    prove are_clusters(members_in(cell, nodes), cell.items, density, matrix)
  }
}

spec fn is_in(node: Node, cell: Cell) -> Bool {
  node.band == cell.band and node.second_band == cell.second_band
}

spec fn members_in(cell: Cell, nodes: [Node]) -> [List<Int>] {
  nodes.filter(node => is_in(node, cell)).map(node => node.members)
}

spec fn are_listed(cells: [Cell], matrix: Matrix) -> Bool {
  are_distinct(cells) and every cell in cells {
    is_ascending(cell.items) and every item in cell.items { 0 <= item < matrix.size }
  }
}

pub fn nodes_in<E>(
  cells: [Cell],
  density: Density,
  distance: fn(Int, Int) -> F64 fails E,
) -> List<Node> fails E {
  claim every matrix: Matrix {
    if succeeds and are_listed(cells, matrix) and is_matrix_of(distance, matrix) {
      are_nodes(result, cells, density, matrix)
    }
  }

  var nodes = List<Node>()
  for at, cell in cells {
    invariant every node in nodes {
      any done in cells[..at] { is_in(node, done) }
    }

    invariant every matrix: Matrix {
      if are_listed(cells, matrix) and is_matrix_of(distance, matrix) {
        every done in 0..at {
          are_clusters(members_in(cells[done], nodes), cells[done].items, density, matrix)
        }
      }
    }

    found = clusters(cell.items, density, distance)
    spec before = nodes
    spec added = found
    add_nodes(edit nodes, cell, found)
    prove if are_distinct(cells) {
      every node in before { not is_in(node, cell) }
    }

    prove if are_distinct(cells) { members_in(cell, nodes) == added }
    prove if are_distinct(cells) {
      every done in 0..at {
        members_in(cells[done], nodes) == members_in(cells[done], before)
      }
    }
  }

  nodes
}

fn add_nodes(edit nodes: List<Node>, cell: Cell, take found: List<List<Int>>) {
  claim every node in nodes { is_in(node, cell) or (old nodes).has(node) }
  claim have_gained(nodes, old nodes, cell, old found)

  for members in take found {
    nodes.push(Node { band: cell.band, second_band: cell.second_band, members })
  }
}

spec fn have_gained(nodes: [Node], before: [Node], cell: Cell, added: [List<Int>]) -> Bool {
  every other: Cell {
    is_same = other.band == cell.band and other.second_band == cell.second_band
    members_in(other, nodes)
      == if is_same { members_in(other, before) + added } else { members_in(other, before) }
  }
}
