import random
import ./order { evaluation_order, renumbered }
import ./samples { random_reads }
import ./stages { Stages }

expect Plan.new([]).steps == []

test "a value that flows down and one that flows up share a visit" {
  plan = Plan.new([Reads { parent: [0] }, Reads { own: [0], children: [1] }])
  expect plan.steps == [[:compute(0), :descend(0), :compute(1)]]
}

test "a share of the parent's total needs a second visit" {
  plan = Plan.new([Reads { children: [0] }, Reads { own: [0], parent: [0] }])
  expect plan.steps == [[:descend(0), :compute(0)], [:compute(1), :descend(1)]]
}

test "children can get two visits during one of their parent's" {
  wish = Reads { parent: [1] }
  width = Reads { own: [0], parent: [1, 2] }
  total = Reads { children: [0] }
  plan = Plan.new([wish, width, total])
  expect plan.steps[0] == [:compute(0)]
  expect plan.steps[1] == [:compute(1), :descend(0), :compute(2), :descend(1)]
  stages = Stages.new(plan)
  expect stages.given_in(0) == 1 and stages.given_in(1) == 1
}

// Follows a plan through a tree in which each parent has three children, and lists the values in
// the order that they're computed. A node is named by its path from the root.
fn walk(
  plan: Plan,
  stages: Stages,
  path: [Int],
  visit: Int,
  edit computed: List<(List<Int>, Int)>,
) {
  for step in plan.steps[visit] {
    match step {
      :compute(attribute) => computed.push((copy path, attribute))
      :descend(child_visit) => if path.size < 3 {
        expect stages.given_in(child_visit) == visit
        for child in 0..3 {
          walk(plan, stages, path + [child], child_visit, edit computed)
        }
      }
    }
  }
}

test "following a plan computes every value once, after all that it reads" {
  set_time_limit(120s)
  var rng = random.new(2)
  for _ in 0..400 {
    declared = random_reads(edit rng)
    reads = renumbered(declared, evaluation_order(declared) catch _ { continue })
    plan = Plan.new(reads)
    stages = Stages.new(plan)
    var computed = List<(List<Int>, Int)>(), done = Set<(List<Int>, Int)>()
    for visit in 0..plan.steps.size { walk(plan, stages, [], visit, edit computed) }
    for (path, attribute) in computed {
      each = reads[attribute]
      expect each.own.all(read => done.has((path, read)))
      if path.last() is some(position) {
        parent = copy path[..path.size - 1]
        expect each.parent.all(read => done.has((parent, read)))
        expect position == 0 or each.previous.all(read => done.has((parent + [position - 1], read)))
      }

      expect path.size == 3 or each.children.all(read => done.has((path + [2], read)))
      expect done.add((path, attribute))
    }

    expect done.size == 40 * reads.size
  }
}

test "attributes that aren't circular always get a plan" (seed: Int) {
  var rng = random.new(seed)
  declared = random_reads(edit rng)
  reads = renumbered(declared, evaluation_order(declared) catch _ { return })
  expect Plan.new(reads).steps.flatten().count(step => step is :compute(_)) == declared.size
}
