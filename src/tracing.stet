// Describes one event of a run, for `--trace`.
import ./scenario { ActorId, Scenario }
import ./simulation { Entry }

// Returns none for an event that's only there for the audit.
pub fn describe(scenario: Scenario, entry: Entry) -> Text? {
  what = match entry.event {
    :sent(from, to, letter) => {
      message = "{scenario.word(letter.word)} #{letter.number + 1}"
      "{name(scenario, from)} sends {message} to {name(scenario, to)}"
    }
    :handled(actor, :message(from, letter)) => {
      message = "{scenario.word(letter.word)} #{letter.number + 1}"
      "{name(scenario, actor)} handles {message} from {name(scenario, from)}"
    }
    :handled(actor, :reminder(_, word)) => {
      "{name(scenario, actor)} handles {scenario.word(word)} from its timer"
    }
    :set_timer(actor, timer) => "{name(scenario, actor)} sets a timer for {seconds(timer.due)}"
    :refused(actor) => "has no room for {name(scenario, actor)}"
    :resized(capacity) => "now has a capacity of {capacity}"
    :departed(actor, move, _) => {
      reason = "to save {move.saved} at a cost of {move.cost}"
      "{name(scenario, actor)} leaves for {scenario.host_name(move.to)}, {reason}"
    }
    :arrived(actor) => "{name(scenario, actor)} arrives"
    :straggler_arrived(actor, trail) => {
      hosts = trail.map(host => scenario.host_name(host)).join(", ")
      "a straggler reaches {name(scenario, actor)} by way of {hosts}"
    }
    :shortened(actor, to) => {
      "the trail of {name(scenario, actor)} now leads straight to {scenario.host_name(to)}"
    }
    :crashed => "crashes"
    :started => "starts"
    :received(_, _, _) | :rang(_, _) | :closed_window(_) => return none
    :freed_room(_) | :heard_refusal(_) => return none
  }

  "{seconds(entry.at)} {scenario.host_name(entry.host)}: {what}"
}

fn name(scenario: Scenario, actor: ActorId) -> Str { scenario.script(actor).name }

fn seconds(time: Duration) -> Text {
  "{time.micros() / 1_000_000}.{(time.micros() % 1_000_000).zero_pad(6)}s"
}
