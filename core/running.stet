// Finds the running attributes, which need their own value at the previous sibling whatever the
// tree's shape. One of those needs its value at every earlier sibling, so a search can go straight
// to any of them.

import ./order { Reads }
import ./schema { reads_at }

// Says of each attribute whether it's running. They have to be numbered in evaluation order.
pub fn find_running(reads: [Reads]) -> List<Bool> {
  claim are_running(result, reads)

  own_needs = own_needs_of(reads)
  List.filled_by(reads.size, attribute => own_needs[attribute].any(reader => {
    reads[reader].previous.any(read => own_needs[read].has(attribute))
  }))
}

fn own_needs_of(reads: [Reads]) -> List<Set<Size>> {
  claim are_own_needs(result, reads)

  var own_needs = List<Set<Size>>()
  for attribute, each in reads {
    invariant own_needs.size == attribute, are_own_needs(own_needs, reads)

    var needs = Set.of([Size(attribute)])
    for read in each.own {
      invariant every need in needs { needs_own(reads, Size(attribute), need) }

      needs.add_all(own_needs[read])
    }

    own_needs.push(needs)
  }

  own_needs
}

// ## What the claims mean

// An attribute is another, or leads to it by `:own` inputs.
pub spec fn needs_own(reads: [Reads], attribute: Size, need: Size) -> Bool {
  decreases attribute

  attribute == need or any read in reads_at(reads, attribute).own {
    read < attribute and needs_own(reads, read, need)
  }
}

spec fn are_own_needs(own_needs: [Set<Size>], reads: [Reads]) -> Bool {
  every attribute, needs in own_needs {
    every need in needs { needs_own(reads, Size(attribute), need) }
  }
}

// An attribute leads to a reader of its own node, which reads one of the previous sibling that
// leads to the attribute there.
pub spec fn runs_by(reads: [Reads], attribute: Size, reader: Size, read: Size) -> Bool {
  needs_own(reads, attribute, reader)
    and reads_at(reads, reader).previous.has(read)
    and needs_own(reads, read, attribute)
}

pub spec fn is_running(reads: [Reads], attribute: Size) -> Bool {
  any reader: Size {
    any read: Size { runs_by(reads, attribute, reader, read) }
  }
}

pub spec fn are_running(flags: [Bool], reads: [Reads]) -> Bool {
  every attribute: Size {
    if flags.get(attribute) == true { is_running(reads, attribute) }
  }
}
