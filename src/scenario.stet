// What a scenario file describes. Every time in it counts from the start of the run.
import ./channel { Word }

// Positions in the scenario's lists of hosts and of actors.
pub type HostId = distinct Int
pub type ActorId = distinct Int

// A step that took no time could repeat forever without the clock moving.
pub type Period = Duration where it > 0s

pub type Percent = Int where 0 <= it <= 100

// How much room a host has, and how much of it an actor takes.
pub type Capacity = Int where 0 <= it <= 1_000_000_000
pub type ActorSize = Int where 1 <= it <= 1_000_000_000

pub data Scenario {
  hosts: List<Text> = [],
  actors: List<Script> = [],
  words: List<Text> = [],
  length: Period = 10s,
  window: Period = 500ms,  // How long an actor's messages are counted for, before each decision.
  cost: Size = 20,         // What a move costs, in messages.
  delay: Delay = Delay { min: 1ms, max: 5ms },
  loss: Percent = 0,
  duplication: Percent = 0,
  crashes: List<Crash> = [],
  cuts: List<Cut> = [],
  capacities: Map<HostId, Capacity> = Map(),
  default_capacity: Capacity? = none,
  changes: Map<HostId, List<Change>> = Map(),  // Each host's are in order of time.
}

// A host is to have this capacity from that time, or as soon afterwards as it can.
pub data Change { at: Duration, capacity: Capacity }

// From `start` until just before `end`.
pub data Span { start: Duration, end: Duration }

// Returns the spans in order, with those that overlap joined. Two that only touch stay apart.
pub fn join_overlaps(spans: [Span]) -> List<Span> {
  var joined = List<Span>()
  for span in spans.sorted_by(span => span.start) {
    if edit joined.last() is some(last) and span.start < last.end {
      last.end = max(last.end, span.end)
    } else {
      joined.push(span)
    }
  }

  joined
}

// The host is down for the span, and then restarts.
pub data Crash { host: HostId, span: Span }

// Every packet sent between the two hosts during the span is lost, in both directions.
pub data Cut { one: HostId, other: HostId, span: Span }

// How long a packet takes between two hosts.
pub data Delay { min: Period, max: Period } where min <= max

pub fn Scenario.host_name(self, host: HostId) -> Str { @hosts[Int(host)] }
pub fn Scenario.word(self, word: Word) -> Str { @words[Int(word)] }
pub fn Scenario.script(self, actor: ActorId) -> read Script { @actors[Int(actor)] }

// When the host is down. Crashes that overlap count as one.
pub fn Scenario.outages(self, host: HostId) -> List<Span> {
  join_overlaps(@crashes.filter(crash => crash.host == host).map(crash => crash.span))
}

pub fn Scenario.cost_of(self, actor: ActorId) -> Size { @script(actor).cost else @cost }

// The capacity that a host starts with. It's none if there's no limit.
pub fn Scenario.capacity_of(self, host: HostId) -> Capacity? {
  @capacities.get(host) else @default_capacity
}

// Says whether the host has a capacity, or is due to be given one before the run ends.
pub fn Scenario.is_ever_limited(self, host: HostId) -> Bool {
  @capacity_of(host) is not none or @final_change(host) is not none
}

// The last of the host's changes that falls due before the run ends.
pub fn Scenario.final_change(self, host: HostId) -> Change? { @latest_change(host, @length - 1us) }

// The last of the host's changes that has fallen due by `now`.
pub fn Scenario.latest_change(self, host: HostId, now: Duration) -> Change? {
  // It's one of that host's, and is never early.
  claim if result is some(found) {
    found.at <= now and @changes.get(host) is some(own) and own.has(found)
  }

  changes = try @changes.get(host)
  changes[..changes.partition_point(change => change.at <= now)].last()
}

// The total size of the actors that start on each host.
pub fn Scenario.starting_loads(self) -> List<Int> {
  var loads = List.filled(@hosts.size, 0)
  for script in @actors { loads[Int(script.home)] += script.size }
  loads
}

pub fn Scenario.without_moves(self) -> Scenario {
  Scenario { ..self, actors: @actors.map(script => Script { ..script, is_pinned: true }) }
}

// The part of an actor that never changes, and that every host knows.
pub data Script {
  name: Text,
  home: HostId,
  is_pinned: Bool = false,
  cost: Size? = none,  // In place of the scenario's.
  size: ActorSize = 1,
  handling_time: Period = 1ms,
  variables: List<Text> = [],
  rules: List<Rule> = [],
  traffic: List<Traffic> = [],
}

// The first rule that fits a message is the one that runs.
pub data Rule { word: Word, condition: Condition?, actions: List<Action> }

pub data Condition { variable: Size, comparison: Comparison, value: Int }

pub table Comparison | symbol: Str {
  less               | "<"
  at_most            | "<="
  equal              | "="
  not_equal          | "!="
  at_least           | ">="
  greater            | ">"
}

pub type Action =
  | send(to: ActorId, word: Word)
  | reply(word: Word)
  | after(delay: Duration, word: Word)
  | add(variable: Size, amount: Int)
  | set(variable: Size, value: Int)

// The actor sends `word` at `start`, and then once in each `interval` until just before `end`.
pub data Traffic { to: ActorId, word: Word, interval: Period, start: Duration, end: Duration? }

// A single message is a stream that ends just as its second would fall due, so the actor, the audit
// and the report need no special case for it. Any interval would do, and 1us is the shortest.
pub fn Traffic.once(to: ActorId, word: Word, at: Duration) -> Traffic {
  Traffic { to, word, interval: 1us, start: at, end: at + 1us }
}

// How many of its messages fall due from the one at `next` until just before `until`.
pub fn Traffic.count_due(self, next: Duration, until: Duration) -> Int {
  end = min(@end else until, until)
  if next < end { (end - next).micros().ceil_div(@interval.micros()) } else { 0 }
}
