test "each tune has a letter of its own, which isn't a command's" {
  letters: Set<Text> = Set.of(Tune.all.map(tune => "{tune.letter()}"))
  expect letters.size == Tune.all.size
  expect not letters.has("h") and not letters.has("q")
  expect Tune.all.all(tune => tune.title.lower_ascii() == tune.name)
}

test "no player can finish a tune alone" {
  notes = each(Tune.all).notes
  expect notes.any(note => half_of(note) == :odd) and notes.any(note => half_of(note) == :even)
}

test "each tune has a mirror image" {
  mirrored = each(Tune.all).notes.map(note => 9 - note)
  expect Tune.all.count(tune => tune.notes.map(note => Int(note)) == mirrored) == 1
}

test "every note opens three tunes, and is needed about as often as any other" {
  note = each(1..=8)
  expect Tune.all.count(tune => tune.notes[0] == note) == 3
  expect 12 <= Tune.all.sum(tune => tune.notes.count(other => other == note)) <= 15
}
