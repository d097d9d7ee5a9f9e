// When a message or a parcel that's unanswered is sent again.
import server/scenarios
import ./cases { run_case }
import ./runs { Run }

fn Run.retries(self) -> Int { @simulation.network.packets(:retry) }

// With these lines, the usual wait is 20ms. The lines that follow them belong to ann.
const ann_and_db = """
  hosts a b c
  delay 5ms
  actor db at b pinned
  actor log at c pinned
  actor ann at a pinned
  """

test "retries slow down in a long outage" {
  result = Run("""
    {ann_and_db}
      traffic db put at 2100ms
    run 2h
    crash b at 1s for 1h
    """)
  expect result.retries() == 5642 and result.times_handled() == [3601106ms]
}

test "a new message goes at once, and its acknowledgement brings on the lost ones" {
  result = Run("""
    {ann_and_db}
      traffic db put every 100ms from 15ms until 1s
      traffic db put at 5010ms
    run 5100ms
    cut a b at 0s for 5s
    """)
  expect result.retries() == 36 and result.simulation.network.lost == 36
  expect result.times_handled().size == 11
}

test "a restart starts the count of retries again" {
  result = Run("""
    {ann_and_db}
      traffic db put at 10ms
    run 4s
    crash b at 1ms for 1h
    crash a at 2s for 100ms
    """)
  expect result.retries() == 42 and result.times_handled() == []
}

test "each correspondent has its own count of retries, which its acknowledgement starts again" {
  result = Run("""
    {ann_and_db}
      traffic db put at 10ms
      traffic log note at 1010ms
      traffic db put at 1710ms
    cut a b at 0s for 1s
    cut a c at 1s for 100ms
    cut a b at 1700ms for 100ms
    """)
  expect result.retries() == 31 and result.times_handled() == [1116ms, 1576ms, 1816ms]
}

// The 21st retry is lost at 1560ms, and the next is due at 2200ms. Three more messages are lost
// early in that wait, and the last one gets through at any moment in the rest of it.
test "an acknowledgement at any point in a long wait brings on every lost message, once" {
  sent = each(1600..2190)
  result = Run("""
    {ann_and_db}
      traffic db put at 0s
      traffic db put every 1ms from 1570ms until 1573ms
      traffic db put at {sent}ms
    cut a b at 0s for 1600ms
    """)
  arrivals = result.entries.filter(entry => entry.event is :received(_, _, _))
  expect arrivals.size == 5 and result.retries() == 21 + 4
  expect arrivals[1].at <= 2205ms and arrivals[4].at <= (sent + 10 + 40 + 5) * 1ms
}

// The same, but two acknowledgements come at 2190ms, and then the retry at 2200ms is lost too.
test "after acknowledgements late in a long wait, every lost message goes again, answered or not" {
  result = Run("""
    {ann_and_db}
      traffic db put at 0s
      traffic db put every 1ms from 1570ms until 1573ms
      traffic db put every 1ms from 2179ms until 2181ms
    cut a b at 0s for 1600ms
    cut a b at 2200ms for 1ms
    """)
  arrivals = result.entries.filter(entry => entry.event is :received(_, _, _))
  expect arrivals.size == 6 and arrivals[5].at <= 2189ms + 40ms + 5ms
}

// The cart's 20th retry is lost at 920ms, and it joins ann at 1215ms, long before its next.
test "a move starts the count of retries again" {
  result = Run("""
    {ann_and_db}
    actor cart at c cost 0
      traffic db put at 0s
      traffic ann hello at 700ms
    cut c b at 0s for 1h
    cut a b at 0s for 1300ms
    window 500ms
    """)
  expect result.retries() == 20 + 5 and result.times_handled() == [706ms, 1321ms]
}

test "a parcel for a host that's down goes again on the timetable of retries" with scenarios {
  scenario = """
    hosts a b
    delay 5ms
    run 2h
    crash b at 512ms for 1h
    actor ann at b pinned
      traffic cart put every 10ms until 500ms
    actor cart at a
      on put: add items 1
    """
  output = run_case("retries/parcel", scenario)
  expect output.packets("arranging moves") == "5,648"
}

test "the old host's restart sends a parcel at once, and starts its count again" with scenarios {
  scenario = """
    hosts a b
    delay 5ms
    cut a b at 512ms for 4s
    crash a at 2s for 100ms
    actor ann at b pinned
      traffic cart put every 10ms until 500ms
    actor cart at a
      on put: add items 1
    """
  output = run_case("retries/parcel-after-restart", scenario)
  expect output.packets("arranging moves") == "48"
  expect output.column("Moves", "pause") == ["4,430.000ms"]
}
