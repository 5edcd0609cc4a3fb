import ./audit/generator { generate, with_random_closings, with_random_docked, with_random_limits }
import ./dispatch
import ./ranking
import ./strategy { Strategy }

// That's why `plan` needn't try those strategies.
test "rescuing changes nothing where it's said not to be needed" (seed: u32, is_extreme: Bool) {
  var given = generate(seed, is_extreme)
  if each(false, true) { given = with_random_limits(given, seed) }
  if each(false, true) {
    given = with_random_docked(with_random_closings(given, seed), seed)
  }

  var current = Schedule(Site(given))
  if may_be_needed(current.site) { return }

  while current.now() < current.site.shift.minutes {
    ranked =
      ranking.rank(current).map(rank => rank.robot).filter(robot => current.trip(robot) is none)
    for before in [ranked, ranked.reversed()] {
      var line = copy before
      reorder(edit line, current)
      expect line == before
    }

    dispatch.dispatch(edit current, Strategy {})
    current.advance()
  }
}
