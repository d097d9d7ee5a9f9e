// How long a host waits for a reply. Letters, parcels and inquiries all go again on this timetable,
// each with its own count of the tries that are unanswered.
part of host

// Long enough for a packet and its answer, even if each of them is forwarded once.
fn Host.usual_wait(self) -> Duration { @scenario.delay.max * 4 }

// When to try again, if the wait begins now.
fn Host.next_try(self, unanswered: Size) -> Duration { @now + @usual_wait() * slowdown(unanswered) }

// How many usual waits pass before the next try.
table slowdown(unanswered: Size) -> Size {
  0..=15 => 1
  16     => 2
  17     => 4
  18     => 8
  19     => 16
  else   => 32
}
