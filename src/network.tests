type HostIndex = Int where 0 <= it <= 2
type Tick = Int where 0 <= it <= 12

test "a trip is cut exactly when one of its link's cuts covers it" (
  faults: List<(HostIndex, HostIndex, Tick, Tick)>,
) {
  cuts = faults.map(((one, other, start, length)) => {
    span = Span { start: start * 1us, end: (start + length + 1) * 1us }
    Cut { one: HostId(one), other: HostId(other), span }
  })

  network = Network(1, cuts)
  link = (HostId(0), HostId(1))
  for tick in 0..30 {
    now = tick * 1us
    expect network.is_cut(Trip { from: link.0, to: link.1, sent_at: now }) == cuts.any(cut => {
      ((cut.one, cut.other) == link or (cut.other, cut.one) == link)
        and cut.span.start <= now < cut.span.end
    })
  }
}
