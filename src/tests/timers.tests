// A timer rings when it's due, or as soon afterwards as its actor is active.
import server/scenarios
import ./cases { run_case }
import ./runs { Run }

test "timers that are due a microsecond apart each ring at their own time" {
  result =
    Run("hosts h\nactor a at h\ntraffic a wind at 0s\non wind: after 5000us one; after 5001us two")
  rings = result.entries.filter(entry => entry.event is :rang(_, _))
  expect rings.map(entry => entry.at) == [0us, 6000us, 6001us]
}

const alarm_clock = "hosts h\nactor a at h\ntraffic a wind every 1h\non wind: after 100ms ring"

test "a timer outlives a restart, and waits for the last of two crashes that overlap" {
  expect Run("{alarm_clock}\ncrash h at 20ms for 30ms").times_handled() == [1ms, 102ms]
  overlapping = Run("{alarm_clock}\ncrash h at 20ms for 100ms\ncrash h at 50ms for 150ms")
  expect overlapping.times_handled() == [1ms, 201ms] and overlapping.simulation.crashes == 1
}

test "a timer waits out crashes that overlap or touch, and rings once" with scenarios {
  scenario = """
    hosts a
    run 1s
    crash a at 20ms for 100ms
    crash a at 50ms for 150ms
    crash a at 205ms for 45ms
    crash a at 250ms for 50ms
    actor clock at a takes 10ms
      traffic clock wind at 0s
      on wind: after 100ms ring
      on ring: add rings 1
    """
  output = run_case("timers/crashes", scenario, "--trace")
  expect output.has("Faults: 0 packets lost, 0 duplicated, 3 crashes.")
  expect output.has("0.310000s a: clock handles ring from its timer")
}
