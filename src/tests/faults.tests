// What a scenario's seed, crashes and cuts mean.
import random
import server/scenarios
import ./delivery { alternating }
import ./cases { run_case }
import ./runs { Run }

test "a seed repeats a run, and another seed changes it" {
  expect Run(alternating, 5).entries == Run(alternating, 5).entries
  expect Run(alternating, 5).entries != Run(alternating, 6).entries
}

test "nothing crosses a cut, in either direction" {
  result = Run("{alternating}\ncut {each("east west", "west east")} at 0s for 1s")
  expect result.times_handled().size == 100 and result.times_handled()[0] > 1s
}

test "a crash that begins as another ends is a second crash, whichever is written first" {
  (one, other) = each(("1s", "2s"), ("2s", "1s"))
  expect Run("hosts h\ncrash h at {one} for 1s\ncrash h at {other} for 1s").simulation.crashes == 2
}

// The faults are on a coarse grid, so that many of them touch or coincide.
test "the order of a scenario's crashes and cuts makes no difference" (seed: Int) {
  var rng = random.new(seed)
  kinds = ["crash east", "crash west", "cut east west", "cut west east"]
  var faults = List.filled_by(8, _ => {
    "{kinds[rng.below(4)]} at {10 * rng.below(10)}ms for {10 * rng.between(1, 3)}ms"
  })

  first = Run("{alternating}\n{faults.join("\n")}")
  rng.shuffle(edit faults)
  expect Run("{alternating}\n{faults.join("\n")}").entries == first.entries
}

// This fails if a change draws the network's numbers in another order, or sends packets in one.
test "a seed gives the same luck from one version to the next" with scenarios {
  scenario = """
    # The network's luck comes from the seed.
    hosts east west
    loss 20%
    duplicate 10%
    crash west at 600ms for 200ms
    actor ann at east pinned
      traffic cart put every 10ms until 3s
      on invoice: add invoices 1
    actor cart at west cost 30
      on put if items >= 9: set items 0; add orders 1; after 1s bill
      on put: add items 1; reply ok
      on bill: send ann invoice
    """
  output = run_case("faults/seed", scenario, "--seed 7")
  expect output.has("Faults: 55 packets lost, 27 duplicated, 1 crash.")
}
