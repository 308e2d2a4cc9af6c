// Splits a formula into groups of steps that can be worked out one after another.
//
// Only a name that's used twice has to be tried a cell at a time, and only as far up as the step
// where its uses meet. So a*b/(a+b) + c*d/(c+d) is two searches over two names and then a sum,
// and not one search over four names.

import ./cells { Run }
import ./syntax { Step }

// Each group lists its steps in order, and later groups only use the last one. Every use of a name
// is in the same group, which for a name that's used once has no other step.
//
// The `followed` name counts as being used again after the formula, so it's in the last group.
pub fn of(steps: [Step], followed: Str? = none) -> List<List<Size>> {
  var uses = Map<Text, Run>()
  for at, step in steps {
    if step is :named(name) { uses.get_or_insert(name, Run.single(at)).last = at }
  }

  if followed is some(name) { uses[name].last = steps.size }

  var groups = List<List<Size>>(), pending = List<Size>(), extents = List<Extent>()
  for at, step in steps {
    extent = match step {
      :constant(_) => Extent { start: at, uses: Run.single(at) }
      :named(name) => Extent { start: at, uses: uses[name] }
      :negate(x) | :power(x, _) => extents[x]
      :binary(_, a, b) => extents[a].joined(extents[b])
    }

    extents.push(extent)
    pending.push(at)
    if extent.start <= extent.uses.first and extent.uses.last <= at {
      groups.push(pending.split_off(pending.partition_point(step_at => step_at < extent.start)))
    }
  }

  if not pending.is_empty() { groups.push(pending) }
  groups
}

// A step's part of the formula runs from `start` up to the step itself. `uses` reaches every use of
// the names in that part, whether it's inside the part or not.
data Extent { start: Size, uses: Run }

fn Extent.joined(self, other: Extent) -> Extent {
  first = min(@uses.first, other.uses.first)
  last = max(@uses.last, other.uses.last)
  Extent { start: min(@start, other.start), uses: Run { first, last } }
}
