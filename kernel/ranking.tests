type Small = Int where -2 <= it <= 2
type Drawn = (Small, Small)

fn score(drawn: Drawn?) -> Score? { drawn.map(((value, tie)) => Score { value, tie }) }

fn plain_best(scores: [Score?]) -> Entry? {
  var entries = List<Entry>()
  for slot, maybe in scores {
    if maybe is some(known) { entries.push(Entry { score: known, slot }) }
  }

  entries.max_by(entry => (entry.score.value, entry.score.tie, -entry.slot))
}

test "the best is what a search of every slot finds" (
  earlier_size: u8,
  start: List<Drawn?>,
  changes: List<(u8, Drawn?)>,
) {
  var scores = start.map(drawn => score(drawn)), ranking = Ranking.new()
  ranking.fill(earlier_size, _ => Score { value: 9, tie: 9 })
  ranking.fill(scores.size, slot => scores[slot])
  expect ranking.best() == plain_best(scores)
  if scores.is_empty() { return }
  for (pick, drawn) in changes {
    slot = Int(pick) % scores.size
    scores[slot] = score(drawn)
    ranking.set(slot, score(drawn))
    expect ranking.best() == plain_best(scores)
  }
}
