// Repeats every boast with every bid, on many seeds, and fails if a race stalls. Stalls can be as
// rare as one seed in thousands, which is more than the tests in src/balance.tests have time for.
import random
import /src/hill { Hill, Play, total_dung }
import /src/rivals

const seeds = 2000
const stalled_at = 200

// Plays as `--seed` does, with the most that's allowed if the boast or the bid is too much.
fn stalls(routine: Play, seed: u64) -> Bool {
  var rng = random.stream(seed, 0), now = Hill.new(), your_last: Play? = none
  for _ in 1..stalled_at {
    boasts = rivals.boast(now, edit rng)
    boast = min(routine.boast, now.boast_limit(:you))
    bid = min(routine.bid, now.ball(:you))

    // allow(slow-guard): it only looks at four beetles
    now = now.settle(rivals.seal(now, boasts, boast, your_last, edit rng).reveal(bid)).hill
    your_last = Play { boast, bid }
    if now.winner() is not none { return false }
  }

  true
}

fn main() {
  for boast in 0..=total_dung {
    for bid in 0..=total_dung {
      for seed in 0..seeds {
        if stalls(Play { boast, bid }, u64(seed)) { panic("this routine stalls the race") }
      }
    }
  }
}
