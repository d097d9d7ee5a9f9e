// What a scenario file describes. Every time in it counts from the start of the run.
import ./channel { Word }

// Positions in the scenario's lists of hosts and of actors.
pub type HostId = distinct Int
pub type ActorId = distinct Int

// A step that took no time could repeat forever without the clock moving.
pub type Period = Duration where it > 0s

pub data Scenario {
  hosts: List<Text> = [],
  actors: List<Script> = [],
  words: List<Text> = [],
  length: Period = 10s,
  min_delay: Period = 1ms,
  max_delay: Period = 5ms,
} where min_delay <= max_delay

pub fn Scenario.host_name(self, host: HostId) -> Str { @hosts[Int(host)] }
pub fn Scenario.script(self, actor: ActorId) -> read Script { @actors[Int(actor)] }

// The part of an actor that never changes, and that every host knows.
pub data Script {
  name: Text,
  home: HostId,
  handling_time: Period = 1ms,
  variables: List<Text> = [],
  rules: List<Rule> = [],
  traffic: List<Traffic> = [],
}

// The first rule that fits a message is the one that runs.
pub data Rule { word: Word, condition: Condition?, actions: List<Action> }

pub data Condition { variable: Size, comparison: Comparison, value: Int }

pub table Comparison | symbol: Str {
  less               | "<"
  at_most            | "<="
  equal              | "="
  not_equal          | "!="
  at_least           | ">="
  greater            | ">"
}

pub type Action =
  | send(to: ActorId, word: Word)
  | reply(word: Word)
  | after(delay: Duration, word: Word)
  | add(variable: Size, amount: Int)
  | set(variable: Size, value: Int)

// The actor sends `word` at `start`, and then once in each `interval` until just before `end`.
pub data Traffic { to: ActorId, word: Word, interval: Period, start: Duration, end: Duration? }
