// Graphs and scores that are written out by hand, for tests.

import random
import ./nerve { Graph, Node, graph_of }
import ./scores { Scores }

pub type Item = Int where 0 <= it < 12

pub fn graph_with(members: [List<Int>]) -> Graph {
  item_count = (members.flatten().max() else -1) + 1
  graph_of(item_count, members.map(each => Node { band: 0, second_band: 0, members: each }))
}

pub fn graph_with_any(groups: [List<Item>]) -> Graph {
  graph_with(groups.map(group => Set.of(group.map(item => Int(item))).keys().sorted()))
}

// Each link gets an item of its own, so no triangle is filled. Each node gets one too.
pub fn graph_with_links(node_count: Size, links: [(Int, Int)]) -> Graph {
  var members: List<List<Int>> = List.filled_by(node_count, node => [node])
  for at, (a, b) in links {
    members[a].push(node_count + at)
    members[b].push(node_count + at)
  }

  graph_with(members)
}

// Each # is a node, numbered in reading order. Those that meet at a corner share an item, as the
// nodes of two scores do.
pub fn graph_drawn(rows: [Str]) -> Graph {
  stride = (rows.map(row => row.size).max() else 0) + 1
  var members = List<List<Int>>()
  for y, row in rows {
    for x, mark in row.bytes {
      corner = y * stride + x
      if mark == '#' {
        members.push([corner, corner + 1, corner + stride, corner + stride + 1])
      }
    }
  }

  graph_with(members)
}

// A graph that's mostly thin, with some rings and some thick parts. The tests' models take cubic
// time, so it's small.
pub data Tangle { growths: Growths, seed: u8 }

pub type Growths = List<Growth> where it.size <= 14
pub type Length = Int where 1 <= it <= 4

// Each starts from the node that's so many before the latest.
pub type Growth =
  | path(u8, Length)
  | ring(u8, Length)
  | ribbon(u8, Length)  // A path that's two nodes wide, with no gap in it.
  | chord(u8, u8)
  | island

// The nodes are numbered at random, since no rule may depend on which comes first.
pub fn Tangle.graph(self) -> Graph {
  var count = 1, holders = List<List<Int>>()
  for growth in @growths {
    match growth {
      :path(back, length) => {
        way = way_out(edit count, back, length)
        for at in 1..way.size { holders.push(way[at - 1..=at]) }
      }
      :ring(back, length) => {
        way = way_out(edit count, back, length + 1)
        for at in 0..way.size { holders.push([way[at], way[(at + 1) % way.size]]) }
      }
      :ribbon(back, length) => {
        way = way_out(edit count, back, 2 * length)
        for at in 2..way.size { holders.push(way[at - 2..=at]) }
      }
      :chord(a, b) => holders.push([node_before(count, a), node_before(count, b)])
      :island => count += 1
    }
  }

  var order = List.filled_by(count, node => node), rng = random.new(@seed)
  rng.shuffle(edit order)
  all = holders + order.map(node => [node].list())
  items = List.filled_by(all.size, item => item)
  graph_with(order.map(node => items.filter(item => all[item].has(node))))
}

fn node_before(count: Int, back: u8) -> Int { count - 1 - Int(back) % count }

// Returns an old node, and then some new ones.
fn way_out(edit count: Int, back: u8, length: Int) -> List<Int> {
  way = [node_before(count, back)] + List.filled_by(length, at => count + at)
  count += length
  way
}

// No two of these are the same, so they're no help in finding copies.
pub fn numbered(count: Size) -> Scores { Scores.one(List.filled_by(count, item => F64(item))) }
