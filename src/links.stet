// The graph of which names can be confused. Names that have the same shape share a node, so a
// thousand claims on one name cost no more links than one does.
import graph { UnionFind }
import ./lookalikes { Shape, are_alike, are_confusable, shape_of, shapes_like }

pub data Links {
  node_of: List<Size>,          // for each name, by its position
  neighbors: List<List<Size>>,  // for each node, including itself
}

// Whether these links join just the names that can be confused.
pub spec fn Links.describes(self, names: [Text]) -> Bool {
  @node_of.size == names.size
    and every node in @node_of { node < @neighbors.size }
    and every near in @neighbors {
      every node in near { node < @neighbors.size }
    }
    and every a in 0..names.size {
      every b in 0..names.size {
        @neighbors[@node_of[a]].has(@node_of[b]) == are_confusable(names[a], names[b])
      }
    }
}

pub fn link(names: [Text]) -> Links {
  claim result.describes(names)

  var nodes = Nodes {}, node_of = List<Size>()
  for at, name in names {
    invariant node_of.size == at and every done in 0..at {
      node_of[done] < nodes.shapes.size and nodes.shapes[node_of[done]] == shape_of(names[done])
    }

    node_of.push(nodes.add(shape_of(name)))
  }

  Links { node_of, neighbors: nodes.shapes.map(shape => nodes.like(shape)) }
}

type Nodes { shapes: List<Shape> = [], by_shape: Map<Shape, Size> = Map() }
  claim every node, shape in @shapes { @by_shape.get(shape) == some(node) }
  claim every shape, node in @by_shape { node < @shapes.size and @shapes[node] == shape }

fn Nodes.add(edit self, take shape: Shape) -> Size {
  claim (old @shapes).is_prefix_of(@shapes)
  claim result < @shapes.size and @shapes[result] == old shape

  if @by_shape.get(shape) is some(node) { return node }
  node = @shapes.size
  @by_shape[shape] = node
  @shapes.push(shape)
  node
}

fn Nodes.like(self, shape: [u8]) -> List<Size> {
  claim every node in result { node < @shapes.size }
  claim every node, other in @shapes { result.has(node) == are_alike(shape, other) }

  var found = List<Size>()
  wanted = shapes_like(shape)
  for done, other in wanted {
    invariant every node, known in @shapes { found.has(node) == wanted[..done].has(known) }

    if @by_shape.get(other) is some(node) { found.push_unique(node) }
  }

  found
}

// Splits names into tangles, in which a chain of lookalikes leads from any name to any other. The
// tangles and their names keep the order of `names`.
pub fn tangles(names: [Text]) -> List<List<Text>> {
  links = link(names)
  var joined = UnionFind()
  for node, near in links.neighbors {
    for neighbor in near { _ = joined.union(node, neighbor) }
  }

  var by_root = Map<Size, List<Text>>()
  for at, name in names {
    by_root.get_or_insert(joined.find(links.node_of[at]), []).push(name)
  }

  by_root.values()
}
