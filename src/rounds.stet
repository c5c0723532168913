// Deals out parts in rounds. Those of a round are done side by side, and can use what the rounds
// before have found. So the rounds start small.

const smallest = 4
const largest = 64

// Visits rounds of the numbers below `count`, in order.
pub inline fn each<E>(count: Size, visit: fn([Size]) fails E) {
  each_while(count, round => {
    visit(round)
    true
  })
}

// The same, for as long as `visit` returns true.
pub inline fn each_while<E>(count: Size, visit: fn([Size]) -> Bool fails E) {
  var done = 0
  while done < count {
    size = min(done.clamp(smallest, largest), count - done)
    if not visit(List.filled_by(size, k => done + k)) { return }
    done += size
  }
}
