// Repeats every boast with every bid, on many seeds, and fails if a race stalls. Stalls can be as
// rare as one seed in thousands, which is more than the tests in src/balance.tests have time for.
import /src/hill { Dung, total_dung }
import ./simulation { Routine, race_on_seed }

const seeds = 2000

// Once an amount is as much as was ever allowed, a larger one gives the same answer to every
// question, and so the same race. Skipping those is what makes time for all of the seeds.
fn try_every_routine(seed: Int) {
  for boast in 0..=total_dung {
    var most_with_any_bid: Dung = 0
    for bid in 0..=total_dung {
      most_allowed = race_on_seed(Routine { boast, bid }, seed).most_allowed
      most_with_any_bid = max(most_with_any_bid, most_allowed)
      if bid >= most_allowed { break }
    }

    if boast >= most_with_any_bid { return }
  }
}

fn main() {
  for seed in 0..seeds { try_every_routine(seed) }
}
