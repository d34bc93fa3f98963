// Puts the changes in an order that's safe to stop anywhere: all rights are taken away before any
// is given. So the modes are always within the old ones, or else within the new ones.
import ./modes { Mode }

pub data Step { inode: Size, from: Mode, to: Mode }

pub fn Step.undone(self) -> Step { Step { ..self, from: @to, to: @from } }

// An inode that both loses and gains rights has a step in each list.
pub data Steps { tightenings: List<Step>, openings: List<Step> }

pub fn Steps.count(self) -> Int { @tightenings.size + @openings.size }

pub spec fn Steps.nth(self, at: Int) -> Step? { (@tightenings + @openings).get(at) }

// The modes once these steps have been taken.
pub spec fn applied(before: [Mode], steps: [Step]) -> [Mode] {
  claim result.size == before.size

  last = steps.last() else return before
  so_far = applied(before, steps[..steps.size - 1])
  range_list(0, before.size).map(inode => if inode == last.inode { last.to } else { so_far[inode] })
}

// The modes after the first `count` steps.
pub spec fn Steps.stopped_after(self, before: [Mode], count: Int) -> [Mode] {
  if count <= @tightenings.size { return applied(before, @tightenings[..max(count, 0)]) }
  applied(
    applied(before, @tightenings),
    @openings[..min(count - @tightenings.size, @openings.size)],
  )
}

pub spec fn are_within(inner: [Mode], outer: [Mode]) -> Bool {
  inner.size == outer.size and every inode in 0..inner.size { inner[inode].is_within(outer[inode]) }
}

pub fn between(before: [Mode], after: [Mode]) -> Steps {
  require before.size == after.size
  claim result.stopped_after(before, result.count()) == after
  claim every count in 0..=result.count() {
    are_within(result.stopped_after(before, count), before)
      or are_within(result.stopped_after(before, count), after)
  }

  claim every step in result.tightenings + result.openings {
    step.inode < before.size and before[step.inode] != after[step.inode]
  }

  tightened = List.filled_by(before.size, inode => before[inode].limited_to(after[inode]))

  // A folder comes before what's in it. So it's closed first and opened last, and the group finds
  // the papers ready when the way opens.
  tightenings = differences(before, tightened)
  openings = differences(tightened, after).reversed()

  // Each phase ends at its target, and on the way each inode is at its start or its target.
  proof arrives(before, tightened, tightenings)
  proof arrives(tightened, after, openings)
  prove every count in 0..=tightenings.size {
    are_within(applied(before, tightenings[..count]), before)
  }

  prove every count in 0..=openings.size {
    are_within(applied(tightened, openings[..count]), after)
  }

  Steps { tightenings, openings }
}

fn differences(before: [Mode], after: [Mode]) -> List<Step> {
  require before.size == after.size
  claim aim_at(after, result)
  claim every step in result { before[step.inode] != after[step.inode] }
  claim every inode in 0..before.size { before[inode] == after[inode] or touch(result, inode) }

  var steps = List<Step>()
  for inode, mode in before {
    if mode != after[inode] { steps.push(Step { inode, from: mode, to: after[inode] }) }
  }

  steps
}

spec fn aim_at(target: [Mode], steps: [Step]) -> Bool {
  every step in steps { step.inode < target.size and step.to == target[step.inode] }
}

spec fn touch(steps: [Step], inode: Int) -> Bool {
  any step in steps { step.inode == inode }
}

proof fn moves_toward(before: [Mode], target: [Mode], steps: [Step]) {
  require before.size == target.size, aim_at(target, steps)
  claim every inode in 0..before.size {
    applied(before, steps)[inode] == if touch(steps, inode) { target[inode] } else { before[inode] }
  }

  if steps.size > 0 { moves_toward(before, target, steps[..steps.size - 1]) }
}

proof fn arrives(before: [Mode], target: [Mode], steps: [Step]) {
  require before.size == target.size, aim_at(target, steps)
  require every inode in 0..before.size { before[inode] == target[inode] or touch(steps, inode) }
  claim applied(before, steps) == target

  moves_toward(before, target, steps)
}

test "rights are taken from the top down, and then given from the bottom up" {
  found = between(
    [0o705, 0o644, 0o600, 0o600].map(bits => Mode.of(bits)),
    [0o711, 0o600, 0o640, 0o600].map(bits => Mode.of(bits)),
  )
  expect found.tightenings.map(step => (step.inode, step.to.bits())) == [(0, 0o701), (1, 0o600)]
  expect found.openings.map(step => (step.inode, step.to.bits())) == [(2, 0o640), (0, 0o711)]
  expect found.openings[1].from.bits() == 0o701
}
