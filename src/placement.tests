// The actor is on host 0. Each pair is a correspondent's host, and its number of messages.
fn decision(counts: List<(Int, Size)>, cost: Size) -> (Int, Int)? {
  tally = counts.map(((host, messages)) => {
    Correspondent { actor: ActorId(0), host: HostId(host), messages }
  })

  move = try best_move(tally, HostId(0), cost)
  (Int(move.to), move.saved)
}

test decision {
  [], 0                           => none
  [(1, 20)], 20                   => none
  [(1, 21)], 20                   => (1, 21)
  [(1, 30), (0, 10)], 20          => none
  [(0, 50)], 0                    => none
  [(0, 5), (1, 5)], 0             => none
  [(1, 30), (2, 20), (2, 20)], 20 => (2, 40)
  [(2, 30), (1, 30)], 20          => (1, 30)
}

type HostIndex = Int where 0 <= it <= 3

test "no other host would have been cheaper" (counts: List<(HostIndex, u8)>, cost: u8) {
  // For each host, what living there would have cost, the move included.
  prices = List.filled_by(4, host => {
    counts.filter(count => count.0 != host).sum(count => Int(count.1))
      + if host == 0 { 0 } else { Int(cost) }
  })

  chosen = decision(counts.map(count => (Int(count.0), Size(count.1))), cost)
  expect prices.find_min_by(price => price) == (chosen?.0 else 0)
}

test "a bid that was refused last time gives way to one that wasn't, whatever it would save" {
  refused = Bid { actor: ActorId(0), saved: 99, was_refused: true }
  expect refused.gives_way_to(Bid { actor: ActorId(1), saved: 1 })
  expect not refused.gives_way_to(Bid { actor: ActorId(1), saved: 1, was_refused: true })
}
