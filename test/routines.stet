// Repeats every boast with every bid, on many seeds, and fails if a race stalls. Stalls can be as
// rare as one seed in thousands, which is more than the tests in src/balance.tests have time for.
import random
import /src/hill { Dung, Hill, Play, total_dung }
import /src/rivals

const seeds = 2000
const stalled_at = 200

// Plays as `--seed` does, with the most that's allowed if the boast or the bid is too much. Returns
// the most that was allowed at any question.
fn run(routine: Play, seed: u64) -> Dung {
  var rng = random.stream(seed, 0), now = Hill.new(), your_last: Play? = none
  var most_allowed: Dung = 0
  for _ in 1..stalled_at {
    most_allowed = max(most_allowed, now.boast_limit(:you))
    boasts = rivals.boast(now, edit rng)
    boast = min(routine.boast, now.boast_limit(:you))
    bid = min(routine.bid, now.ball(:you))
    yours = Play { boast, bid }

    // allow(slow-guard): it only looks at four beetles
    now = now.settle(rivals.seal(now, boasts, boast, your_last, edit rng).reveal(yours)).hill
    your_last = yours
    if now.winner() is not none { return most_allowed }
  }

  panic("this routine stalls the race")
}

// Once an amount is as much as was ever allowed, a larger one gives the same answer to every
// question, and so the same race. Skipping those is what makes time for all of the seeds.
fn try_every_routine(seed: u64) {
  for boast in 0..=total_dung {
    var most_with_any_bid: Dung = 0
    for bid in 0..=total_dung {
      most_allowed = run(Play { boast, bid }, seed)
      most_with_any_bid = max(most_with_any_bid, most_allowed)
      if bid >= most_allowed { break }
    }

    if boast >= most_with_any_bid { return }
  }
}

fn main() {
  for seed in 0..seeds { try_every_routine(u64(seed)) }
}
