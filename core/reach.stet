// What a value may need from outside its node's subtree, and what may need it from above.
//
// Each list covers every tree, so in any one tree it may have more than is really needed.

import bitset { BitSet }
import graph
import ./order { Reads, needs_within_subtree }

pub data Reach {
  // The attributes of the parent, and of any earlier sibling, by which its needs leave the subtree.
  of_parent: List<Size> = [],
  of_earlier: List<Size> = [],
  // The attributes that it may need of its node or an earlier sibling, and that read the parent.
  heirs: List<Size> = [],
  // The attributes of its node and of the parent that read it.
  own_readers: List<Size> = [],
  parent_readers: List<Size> = [],
  // The node's attributes that may need it by way of the children, and the parent's that may need
  // it by way of a later sibling.
  by_children: List<Size> = [],
  by_siblings: List<Size> = [],
}

// Returns each attribute's reach. They mustn't be circular.
pub fn reaches_of(reads: [Reads]) -> List<Reach> {
  within = needs_within_subtree(reads)
  among_siblings = graph.Graph.filled_by(reads.size, (edges, attribute) => {
    for read in within.successors(attribute) { edges.add(read) }
    for read in reads[attribute].previous { edges.add(read) }
  })

  var reaches = List.filled_by(reads.size, attribute => {
    needed = among_siblings.reachable([attribute]).map(each => Size(each))
    Reach {
      of_parent: distinct(needed.flat_map(each => copy reads[each].parent)),
      of_earlier: distinct(needed.flat_map(each => copy reads[each].previous)),
      heirs: needed.filter(each => not reads[each].parent.is_empty()),
    }
  })

  for reader, each in reads {
    for read in distinct(each.own) { reaches[read].own_readers.push(reader) }
    for read in distinct(each.children) { reaches[read].parent_readers.push(reader) }
    for read in distinct(each.children.flat_map(it => copy reaches[it].of_parent)) {
      reaches[read].by_children.push(reader)
    }

    for read in distinct(each.children.flat_map(it => copy reaches[it].of_earlier)) {
      reaches[read].by_siblings.push(reader)
    }
  }

  reaches
}

fn distinct(attributes: [Size]) -> List<Size> { BitSet.of(attributes).list() }
