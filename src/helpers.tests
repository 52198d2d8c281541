// Arrays list the beetles in the order you, Dot, Vesper, Bruno.
import arrays
import ./hill { Dung, Hill, Play, Plays }

pub fn plays(boasts: [Dung; 4], bids: [Dung; 4]) -> Plays {
  Plays { all: arrays.map([0, 1, 2, 3], seat => Play { boast: boasts[seat], bid: bids[seat] }) }
}

pub fn honest(bids: [Dung; 4]) -> Plays { plays(bids, bids) }

// The hill after some honest turns.
pub fn hill_after(turns: [[Dung; 4]]) -> Hill {
  var now = Hill.new()
  for bids in turns { now = now.settle(honest(bids)).hill }
  now
}
