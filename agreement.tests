import random

test "an agreement skips just what a plain list would" (seed: Int) {
  var rng = random.new(seed), agreement = Agreement.new(), plain = List<Bool>()
  for _ in 0..10 {
    odds = rng.sample([0.0, 0.05, 0.5, 1.0], 1)[0]
    for _ in 0..rng.below(600) {
      agrees = rng.chance(odds)
      agreement.push(agrees)
      plain.push(agrees)
    }

    size = rng.between(plain.size / 2, plain.size + 1)
    if rng.chance(0.5) { agreement.truncate(size) } else { agreement = agreement.prefix(size) }
    plain.truncate(size)

    expect agreement.size == plain.size
    for from in [0, rng.between(0, plain.size), plain.size] {
      rest = plain[from..]
      expect agreement.skip_agreed(from) == from + (rest.find(false) else rest.size)
      expect agreement.skip_conflicts(from) == from + (rest.find(true) else rest.size)
      expect agreement.skip_agreed_back(from)
        == 1 + (plain[..from].find_last_where(agrees => not agrees) else -1)
    }
  }
}
