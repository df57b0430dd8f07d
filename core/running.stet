// Finds the running attributes, which need their own value at the previous sibling whatever the
// tree's shape. One of those needs its value at every earlier sibling, so a search can go straight
// to any of them.

import ./order { Reads }

// Says of each attribute whether it's running. They have to be numbered in evaluation order.
pub fn find_running(reads: [Reads]) -> List<Bool> {
  var own_needs = List<Set<Size>>()
  for attribute, each in reads {
    var needs = Set.of([Size(attribute)])
    for read in each.own { needs.add_all(own_needs[read]) }
    own_needs.push(needs)
  }

  List.filled_by(reads.size, attribute => own_needs[attribute].any(reader => {
    reads[reader].previous.any(read => own_needs[read].has(attribute))
  }))
}
