import random

// A number up to `most`, and often one next to the end of a chunk.
fn any_size(edit rng: random.Rng, most: Int) -> Int {
  size = rng.between(0, most)
  if rng.chance(0.5) {
    size
  } else {
    (size.round_up(chunk_size) + rng.between(-1, 1)).clamp(0, most)
  }
}

test "lists that share their items each act as a plain one" (seed: Int) {
  var rng = random.new(seed)
  var lists = List.filled(3, SharedList<Int>.new()), plain = List.filled(3, List<Int>())
  for step in 0..30 {
    (one, other) = (rng.below(3), rng.below(3))
    source = lists[other]
    to = any_size(edit rng, source.size)
    match rng.below(5) {
      0..=1 => for count in 0..any_size(edit rng, 2 * chunk_size) {
        lists[one].push(1000 * step + count)
        plain[one].push(1000 * step + count)
      }
      2 => {
        lists[one].truncate(to)
        plain[one].truncate(to)
      }
      3 => {
        lists[one] = source.prefix(to)
        plain[one] = copy plain[other][..to]
      }
      else => {
        from = any_size(edit rng, min(to, lists[one].size))
        lists[one].splice(source, from, to)
        plain[one] = plain[one][..from] + plain[other][from..to]
      }
    }

    expect lists.map(list => list.map(item => item)) == plain
    expect lists[one].last() == plain[one].last() and lists[one].get(-1) is none
  }
}
