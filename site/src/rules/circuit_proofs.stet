// The lemmas about circuits.
part of circuit

pub proof fn is_taut_throughout(rig: Rig, shafts: [Shaft]) {
  claim (rig.driving(shafts) > 0 and rig.driven(shafts) > 0)
    == every at in 1..shafts.size { rig.is_taut(shafts[at - 1], shafts[at]) }

  if shafts.size > 1 { is_taut_throughout(rig, shafts[..shafts.size - 1]) }
}

// Along chains that agree, the speed changes by just their teeth.
pub proof fn carries_speed(rig: Rig, shafts: [Shaft], turns: [Int]) {
  spec last = shafts.size - 1

  require last > 0, rig.agrees_along(shafts, turns)

  claim shafts[0] < turns.size and shafts[last] < turns.size
  claim turns[shafts[0]] * rig.driving(shafts) == turns[shafts[last]] * rig.driven(shafts)

  if last > 1 { carries_speed(rig, shafts[..last], turns) }
}

// The same circuit, written from its first shaft and toward the earlier of that one's neighbors.
pub spec fn put_in_order(shafts: [Shaft]) -> [Shaft] {
  if not is_closed(shafts) { return shafts }
  turned = started_at(shafts, place_of_least(shafts))
  if turned[1] < turned[turned.size - 2] { turned } else { turned.reversed() }
}

spec fn place_of_least(shafts: [Shaft]) -> Int {
  require shafts.size > 0
  claim 0 <= result < shafts.size and every shaft in shafts { shafts[result] <= shaft }

  last = shafts.size - 1
  if last == 0 { return 0 }
  best = place_of_least(shafts[..last])
  if shafts[best] <= shafts[last] { best } else { last }
}

spec fn started_at(shafts: [Shaft], at: Int) -> [Shaft] {
  require 0 <= at < shafts.size

  shafts[at..] + shafts[1..at + 1]
}

pub proof fn disagrees_in_order(rig: Rig, shafts: [Shaft]) {
  spec ordered = put_in_order(shafts)

  require rig.disagrees(shafts)

  claim rig.disagrees(ordered) and is_in_order(ordered) and is_chained(ordered, rig.machine)
  claim has_same_chains(ordered, shafts)

  turned = started_at(shafts, place_of_least(shafts))
  starts_anywhere(rig, shafts, place_of_least(shafts))
  goes_either_way(rig, turned)
  is_taut_throughout(rig, ordered)
}

proof fn starts_anywhere(rig: Rig, shafts: [Shaft], at: Int) {
  spec turned = started_at(shafts, at)

  require is_closed(shafts), 0 <= at < shafts.size

  claim is_closed(turned)
    and turned[0] == shafts[at]
    and every shaft in turned { shafts.has(shaft) }
  claim rig.driving(turned) == rig.driving(shafts) and rig.driven(turned) == rig.driven(shafts)
  claim has_same_chains(turned, shafts)

  // Both are the same two pieces, joined in a different order.
  prove shafts == shafts[..at + 1] + shafts[at..][1..]
    and turned == shafts[at..] + shafts[..at + 1][1..]
  joins_up(rig, shafts[..at + 1], shafts[at..])
  joins_up(rig, shafts[at..], shafts[..at + 1])
}

proof fn joins_up(rig: Rig, first: [Shaft], second: [Shaft]) {
  spec whole = first + second[1..]

  require first.size > 0, second.size > 0, first[first.size - 1] == second[0]

  claim rig.driving(whole) == rig.driving(first) * rig.driving(second)
  claim rig.driven(whole) == rig.driven(first) * rig.driven(second)
  claim every chain: Chain {
    goes_along(whole, chain) == (goes_along(first, chain) or goes_along(second, chain))
  }

  if second.size > 1 { joins_up(rig, first, second[..second.size - 1]) }
}

proof fn goes_either_way(rig: Rig, shafts: [Shaft]) {
  spec back = shafts.reversed()

  claim rig.driving(back) == rig.driven(shafts) and rig.driven(back) == rig.driving(shafts)
  claim has_same_chains(back, shafts)

  last = shafts.size - 1
  if last > 0 {
    goes_either_way(rig, shafts[..last])
    prove back == [shafts[last], shafts[last - 1]] + shafts[..last].reversed()[1..]
    joins_up(rig, [shafts[last], shafts[last - 1]], shafts[..last].reversed())
  }
}
