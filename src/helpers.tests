// Arrays list the beetles in the order Bruno, Dot, Vesper, you.
import ./hill { Dung, Hill, Play, Plays }

pub const legend = "under: bid under own boast. topped: bid over all other boasts. > applies now."

pub fn plays(boasts: [Dung; 4], bids: [Dung; 4]) -> Plays {
  var all = [Play { boast: 0, bid: 0 }; 4]
  for seat in 0..4 { all[seat] = Play { boast: boasts[seat], bid: bids[seat] } }
  Plays { all }
}

pub fn honest(bids: [Dung; 4]) -> Plays { plays(bids, bids) }

// The hill after some honest turns.
pub fn hill_after(turns: [[Dung; 4]]) -> Hill {
  var now = Hill.new()
  for bids in turns { now = now.settle(honest(bids)).hill }
  now
}
