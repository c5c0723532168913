// A plain version for rings that are too large for src/plain.tests. It follows every start, with
// two words of memory for each, and calls none of the program's code.

// A cycle, with the starts that reach it.
pub data Ending {
  smallest: Int,
  period: Int,
  starts: Int = 0,
  lead_in: Int = 0,
  slowest: Int = 0,  // the smallest start that has that lead-in
}

pub type Model {
  pub readonly rule: Int,
  pub readonly lamps: Int,
  pub readonly endings: List<Ending> = [],
  pub readonly unreachable: Int = 0,
  pub readonly first_unreachable: Int? = none,
  fates: List<Fate>,
}

// `ending` is a position in the model's endings.
pub data Fate { ending: u32, lead_in: u32 }

const unseen = u32.max_value()
const on_trail = unseen - 1

pub fn Model.new(rule: Int, lamps: Int) -> Model {
  var model = Model {
    rule,
    lamps,
    fates: List.filled(1 << lamps, Fate { ending: unseen, lead_in: 0 }),
  }

  var is_reached = List.filled(1 << lamps, false), trail = List<u32>()
  for start in 0..1 << lamps {
    is_reached[step(rule, lamps, start)] = true
    model.follow(start, edit trail)

    fate = model.fates[start]
    edit ending = model.endings[fate.ending]
    ending.starts += 1
    if fate.lead_in > ending.lead_in { (ending.lead_in, ending.slowest) = (fate.lead_in, start) }
  }

  model.unreachable = is_reached.count(it => not it)
  model.first_unreachable = is_reached.find(false)
  model
}

pub fn Model.fate(self, start: Int) -> Fate { @fates[start] }

// Returns every rotation of the pattern, with repeats.
pub fn Model.rotations(self, pattern: Int) -> List<Int> {
  List.filled_by(@lamps, places => rotated(@lamps, pattern, places))
}

// Steps until it meets a pattern that was seen before, and gives a fate to all on the way.
fn Model.follow(edit self, start: Int, edit trail: List<u32>) {
  var now = u32(start)
  while @fates[now].ending == unseen {
    @fates[now].ending = on_trail
    trail.push(now)
    now = u32(step(@rule, @lamps, now))
  }

  if @fates[now].ending == on_trail {
    cycle = trail.split_off(trail.find(now) else panic("it's on the trail"))
    for pattern in cycle {
      @fates[pattern] = Fate { ending: u32(@endings.size), lead_in: 0 }
    }

    @endings.push(Ending {
      smallest: cycle.min() else panic("it has a pattern"),
      period: cycle.size,
    })
  }

  var fate = @fates[now]
  while trail.pop() is some(pattern) {
    fate.lead_in += 1
    @fates[pattern] = fate
  }
}

pub fn step(rule: Int, lamps: Int, pattern: Int) -> Int {
  // Each end of the ring gets a copy of the lamp at the other.
  padded = ((pattern & 1) << (lamps + 1)) | (pattern << 1) | (pattern >> (lamps - 1))
  var next = 0
  for lamp in 0..lamps { next |= ((rule >> ((padded >> lamp) & 7)) & 1) << lamp }
  next
}

// Returns the fewest steps, at least one, after which a pattern on a cycle is back, in place or
// rotated.
pub fn beat(rule: Int, lamps: Int, pattern: Int) -> Int {
  name = smallest_rotation(lamps, pattern)
  var steps = 1, now = step(rule, lamps, pattern)
  while smallest_rotation(lamps, now) != name { (steps, now) = (steps + 1, step(rule, lamps, now)) }
  steps
}

pub fn rotated(lamps: Int, pattern: Int, places: Int) -> Int {
  doubled = pattern << places
  (doubled & ((1 << lamps) - 1)) | (doubled >> lamps)
}

pub fn smallest_rotation(lamps: Int, pattern: Int) -> Int {
  var smallest = pattern
  for places in 1..lamps { smallest = min(smallest, rotated(lamps, pattern, places)) }
  smallest
}
