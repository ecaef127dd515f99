// Keeps track of which slot has the highest score. It's a tournament tree, so that moving one core
// takes a few steps and not a look at every program.
part proofs/ranking

// Of two equal values, the one with the higher `tie` wins, and after that the lower slot.
pub data Score { value: Int, tie: Int }

pub data Entry { score: Score, slot: Size }

// Every real score beats this one.
pub const absent = Score { value: Int.min_value(), tie: 0 }

pub spec fn Score.beats(self, other: Score) -> Bool {
  @value > other.value or (@value == other.value and @tie > other.tie)
}

// The second half of the nodes has one for each slot. Node n, in the first half, is the better of
// nodes 2n and 2n + 1, so node 1 is the best of all.
pub type Ranking { nodes: List<Entry> = [] }
  claim is_tournament(@nodes)

spec fn is_tournament(nodes: [Entry]) -> Bool {
  opaque
  slots = nodes.size / 2
  nodes.size == 2 * slots
    and every node in slots..nodes.size { nodes[node].slot == node - slots }
    and every node in 1..slots { is_decided(nodes, node) }
}

spec fn is_decided(nodes: [Entry], node: Int) -> Bool {
  node >= 1
    and 2 * node + 1 < nodes.size
    and nodes[node] == better(nodes[2 * node], nodes[2 * node + 1])
}

pub spec fn Ranking.slots(self) -> Int { @nodes.size / 2 }

pub spec fn Ranking.score(self, slot: Int) -> Score {
  if 0 <= slot < @slots() { @nodes[@slots() + slot].score } else { absent }
}

pub fn Ranking.new() -> Ranking {
  claim result.slots() == 0

  Ranking {}
}

// Replaces all of the slots.
pub fn Ranking.fill(edit self, slots: Size, score_of: fn(Size) -> Score?) {
  claim @slots() == slots
  claim every slot in 0..slots { @score(slot) == (score_of(slot) else absent) }

  @nodes.truncate(2 * slots)
  @nodes.grow_to(2 * slots, Entry { score: absent, slot: 0 })
  for slot in 0..slots {
    invariant every done in 0..slot {
      @nodes[slots + done] == Entry { score: score_of(done) else absent, slot: done }
    }

    @nodes[slots + slot] = Entry { score: score_of(slot) else absent, slot }
  }

  spec leaves = @nodes
  for node in reverse 1..slots {
    invariant every leaf in slots..2 * slots { @nodes[leaf] == leaves[leaf] }
    invariant every done in node..slots { done < 1 or is_decided(@nodes, done) }

    @nodes[node] = better(@nodes[2 * node], @nodes[2 * node + 1])
  }
}

// A slot with no score is out of the running.
pub fn Ranking.set(edit self, slot: Size, score: Score?) {
  require slot < @nodes.size / 2
  claim @slots() == (old self).slots() and @score(slot) == (score else absent)
  claim every other in 0..@slots() { other == slot or @score(other) == (old self).score(other) }
  claim never allocates

  spec slots = @nodes.size / 2
  var node = @nodes.size / 2 + slot, entry = Entry { score: score else absent, slot }
  spec leaf = entry
  while entry != @nodes[node] {
    invariant @nodes.size == 2 * slots and 1 <= node < 2 * slots
    invariant every other in slots..2 * slots {
      other == slots + slot or @nodes[other] == (old @nodes)[other]
    }

    invariant every other in 1..slots { other == node or is_decided(@nodes, other) }
    invariant if node >= slots {
      node == slots + slot and entry == leaf
    } else {
      @nodes[slots + slot] == leaf and entry == better(@nodes[2 * node], @nodes[2 * node + 1])
    }

    @nodes[node] = entry
    if node == 1 { return }
    prove (node ^ 1) == if node % 2 == 0 { node + 1 } else { node - 1 }
    entry = better(entry, @nodes[node ^ 1])
    node /= 2
  }
}

pub fn Ranking.best(self) -> Entry? {
  claim if result is some(best) {
    best.slot < @slots() and best.score == @score(best.slot) and best.score != absent
  }

  claim every slot in 0..@slots() { not @score(slot).beats(result?.score else absent) }

  prove every slot in 0..@slots() { not @score(slot).beats(@nodes[1].score) } by {
    none_beats_the_root(@nodes, @slots() + slot)
  }

  entry = try @nodes.get(1)
  proof is_a_leaf(@nodes, 1)
  if entry.score == absent { none } else { entry }
}

fn better(a: Entry, b: Entry) -> Entry {
  if (a.score.value, a.score.tie, b.slot) > (b.score.value, b.score.tie, a.slot) { a } else { b }
}
