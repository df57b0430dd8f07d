// Turns attributes that are numbered in evaluation order into a plan for walking any tree.
//
// The walk comes to each node a fixed number of times, and each visit computes the next few
// attributes. At fixed points between its own attributes, a node descends, which gives one visit to
// each of its children from first to last. (These are the visit sequences of Kastens' "Ordered
// attributed grammars".)

import ./order { Reads }

// A visit computes the attributes in start..end. A node gives it to its children just before it
// computes the attribute `descent`, or after its last attribute if there's no such number.
pub data Visit { start: Size, end: Size, descent: Size }

// Splits the attributes into visits. Each descends as late as it can, and takes as many attributes
// as that allows.
pub fn split_into_visits(reads: [Reads]) -> List<Visit> {
  claim cover_in_order(result, reads.size)
  claim every visit in result { has_inputs_ready(reads, visit) }

  var visits = List<Visit>(), start = 0
  while start < reads.size {
    descent = reads.find_where(each => each.children.any(read => read >= start)) else reads.size
    end = visit_end(reads, start, descent)
    if end == start { panic("attributes in evaluation order always make a visit") }
    visits.push(Visit { start, end, descent })
    start = end
  }

  visits
}

// A visit can have attributes as long as the parent has computed what they read of it. It can only
// end once it includes all that they read of the previous sibling.
fn visit_end(reads: [Reads], start: Size, descent: Size) -> Size {
  require start <= reads.size
  claim start <= result <= reads.size
  claim every attribute in start..result {
    (every read in reads[attribute].parent { read < descent })
      and every read in reads[attribute].previous { read < result }
  }

  var end = start, furthest = start
  for attribute in start..reads.size {
    invariant start <= end <= attribute
    invariant every done in start..attribute {
      (every read in reads[done].parent { read < descent })
        and every read in reads[done].previous { read <= furthest and (done >= end or read < end) }
    }

    if reads[attribute].parent.any(read => read >= descent) { break }
    for read in reads[attribute].previous { furthest = max(furthest, read) }
    if furthest <= attribute { end = attribute + 1 }
  }

  end
}

// Each of the first `count` attributes is in exactly one visit.
spec fn cover_in_order(visits: [Visit], count: Int) -> Bool {
  (visits.first()?.start else 0) == 0
    and (visits.last()?.end else 0) == count
    and (every visit in visits { visit.start < visit.end })
    and every i in 1..visits.size { visits[i].start == visits[i - 1].end }
}

// When a node gets this visit, its parent and its previous sibling have computed all that the visit
// reads of them, and the parent hasn't yet computed anything that reads the visit's results.
spec fn has_inputs_ready(reads: [Reads], visit: Visit) -> Bool {
  every attribute, each in reads {
    (if visit.start <= attribute < visit.end {
      (every read in each.parent { read < visit.descent })
        and every read in each.previous { read < visit.end }
    })
      and every read in each.children {
        if visit.start <= read < visit.end { visit.descent <= attribute }
      }
  }
}

pub type Step = compute(Size) | descend(Size)

pub type Plan {
  // What a node does in each visit.
  pub readonly steps: List<List<Step>> = [],
}

pub fn Plan.new(reads: [Reads]) -> Plan {
  visits = split_into_visits(reads)
  var plan = Plan {}, given = Size(0)
  for visit in visits {
    var steps = List<Step>()
    for attribute in visit.start..visit.end {
      add_descents(edit steps, edit given, visits, attribute)
      steps.push(:compute(attribute))
    }

    if visit.end == reads.size { add_descents(edit steps, edit given, visits, reads.size) }
    plan.steps.push(steps)
  }

  plan
}

// Adds the descents that come just before an attribute to the steps of the visit being planned.
// `given` counts the visits that have a descent so far.
fn add_descents(edit steps: List<Step>, edit given: Size, visits: [Visit], attribute: Size) {
  while visits.get(given) is some(visit) and visit.descent == attribute {
    steps.push(:descend(given))
    given += 1
  }
}
