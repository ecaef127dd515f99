// Keeps track of which slot has the highest score. It's a tournament tree, so that moving one core
// takes a few steps and not a look at every program.

// Of two equal values, the one with the higher `tie` wins, and after that the lower slot.
pub data Score { value: Int, tie: Int }

pub data Entry { score: Score, slot: Size }

// Every real score beats this one.
const absent = Score { value: Int.min_value(), tie: 0 }

// The second half of the nodes has one for each slot. Node n, in the first half, is the better of
// nodes 2n and 2n + 1, so node 1 is the best of all.
pub type Ranking { nodes: List<Entry> = [] }

pub fn Ranking.new() -> Ranking { Ranking {} }

// Replaces all of the slots.
pub fn Ranking.fill(edit self, slots: Size, score_of: fn(Size) -> Score?) {
  @nodes.truncate(2 * slots)
  @nodes.grow_to(2 * slots, Entry { score: absent, slot: 0 })
  for slot in 0..slots {
    @nodes[slots + slot] = Entry { score: score_of(slot) else absent, slot }
  }

  for node in reverse 1..slots {
    @nodes[node] = better(@nodes[2 * node], @nodes[2 * node + 1])
  }
}

// A slot with no score is out of the running.
pub fn Ranking.set(edit self, slot: Size, score: Score?) {
  require slot < @nodes.size / 2
  claim never allocates

  var node = @nodes.size / 2 + slot, entry = Entry { score: score else absent, slot }
  while entry != @nodes[node] {
    @nodes[node] = entry
    if node == 1 { return }
    entry = better(entry, @nodes[node ^ 1])
    node /= 2
  }
}

pub fn Ranking.best(self) -> Entry? {
  entry = try @nodes.get(1)
  if entry.score == absent { none } else { entry }
}

fn better(a: Entry, b: Entry) -> Entry {
  if (a.score.value, a.score.tie, b.slot) > (b.score.value, b.score.tie, a.slot) { a } else { b }
}
