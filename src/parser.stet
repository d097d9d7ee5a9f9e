// Reads a scenario file. README.md describes the format.
import ./channel { Word }
import ./scenario {
  Action, ActorId, Change, Comparison, Condition, Crash, Cut, Delay, HostId, Rule, Scenario, Script,
  Span, Traffic,
}
import ./tokens { Mistake, Tokens }

pub data ParseError { line: Int, message: Text }

pub fn parse(text: Str) -> Scenario {
  var parser = Parser {}
  lines = text.lines()

  // Scripts name each other, so all the actors get their ids before any line is read in full.
  for line in lines {
    var words = Tokens(line)
    if not words.accept("actor") { continue }
    name = words.name() catch _ { continue }  // The second pass reports it.
    id = ActorId(parser.actor_ids.size)
    _ = parser.actor_ids.get_or_insert(name, id)
  }

  for index, line in lines {
    var words = Tokens(line)
    if words.is_at_end() { continue }
    parser.line = index + 1
    parser.statement(edit words) catch e {
      fail ParseError { line: parser.line, message: e.message }
    }
  }

  parser.check_starting_loads()
  for _, edit changes in parser.scenario.changes { changes.sort_by(change => change.at) }
  parser.scenario
}

type Parser {
  scenario: Scenario = Scenario {},
  actor_ids: Map<Text, ActorId> = Map(),
  word_ids: Map<Text, Word> = Map(),
  settings_seen: Set<Text> = Set(),
  line: Int = 0,
  // Where each capacity was given. The key is none for the one that names no host.
  capacity_lines: Map<HostId?, Int> = Map(),
  change_times: Set<(HostId, Duration)> = Set(),
}

fn Parser.statement(edit self, edit words: Tokens) {
  keyword = words.name()
  match keyword {
    "hosts" => @hosts(edit words)
    "capacity" => @capacity(edit words)
    "actor" => @actor(edit words)
    "on" => @rule(edit words)
    "traffic" => @traffic(edit words)
    "crash" => @crash(edit words)
    "cut" => @cut(edit words)
    else => @setting(keyword, edit words)
  }

  words.end()
}

fn Parser.setting(edit self, keyword: Str, edit words: Tokens) {
  if @settings_seen.has(keyword) { fail Mistake { message: "`{keyword}` is given twice" } }
  @settings_seen.add(keyword)
  match keyword {
    "run" => @scenario.length = words.period()
    "window" => @scenario.window = words.period()
    "cost" => @scenario.cost = words.count()
    "delay" => @scenario.delay = delay(edit words)
    "loss" => @scenario.loss = words.percent()
    "duplicate" => @scenario.duplication = words.percent()
    else => fail Mistake { message: "a line can't begin with `{keyword}`" }
  }
}

// delay TIME [to TIME]
fn delay(edit words: Tokens) -> Delay {
  shortest = words.period()
  longest = if words.accept("to") { words.period() } else { shortest }
  if longest < shortest { fail Mistake { message: "the shorter delay comes first" } }
  Delay { min: shortest, max: longest }
}

// hosts NAME...
fn Parser.hosts(edit self, edit words: Tokens) {
  loop {
    name = words.name()
    if @scenario.hosts.has(name) { fail Mistake { message: "there's already a host `{name}`" } }
    @scenario.hosts.push(name)
    if words.is_at_end() { return }
  }
}

// capacity [HOST] NUMBER
// capacity HOST NUMBER at TIME
fn Parser.capacity(edit self, edit words: Tokens) {
  host: HostId? = if words.is_at_name() { @host_id(edit words) } else { none }
  capacity = words.capacity()
  if words.accept("at") {
    id = host else fail Mistake { message: "a capacity with `at` needs a host" }
    @add_change(id, Change { at: words.time(), capacity })
    return
  }

  if @capacity_lines.has(host) {
    setting = if host is some(id) { "capacity {@scenario.host_name(id)}" } else { "capacity" }
    fail Mistake { message: "`{setting}` is given twice" }
  }

  @capacity_lines[host] = @line
  match host {
    some(id) => @scenario.capacities[id] = capacity
    none => @scenario.default_capacity = capacity
  }
}

fn Parser.add_change(edit self, host: HostId, change: Change) {
  if not @change_times.add((host, change.at)) {
    name = @scenario.host_name(host)
    fail Mistake { message: "host `{name}` already has a change of capacity at {change.at}" }
  }

  @scenario.changes.get_or_insert(host, []).push(change)
}

fn Parser.check_starting_loads(self) {
  for index, load in @scenario.starting_loads() {
    host = HostId(index)
    capacity = @scenario.capacity_of(host) else continue
    if load <= capacity { continue }
    excess = "a load of {load.with_commas()}, over its capacity of {capacity.with_commas()}"
    fail ParseError {
      line: @capacity_lines.get(host) else @capacity_lines[none],
      message: "host `{@scenario.host_name(host)}` starts with {excess}",
    }
  }
}

// actor NAME at HOST [pinned | cost NUMBER] [size NUMBER] [takes TIME]
fn Parser.actor(edit self, edit words: Tokens) {
  name = words.name()
  if Int(@actor_ids[name]) < @scenario.actors.size {
    fail Mistake { message: "there's already an actor `{name}`" }
  }

  words.keyword("at")
  var script = Script { name, home: @host_id(edit words) }
  script.is_pinned = words.accept("pinned")
  if not script.is_pinned and words.accept("cost") { script.cost = words.count() }
  if words.accept("size") { script.size = words.actor_size() }
  if words.accept("takes") { script.handling_time = words.period() }
  @scenario.actors.push(script)
}

// on WORD [if VARIABLE COMPARISON NUMBER]: ACTION; ACTION...
fn Parser.rule(edit self, edit words: Tokens) {
  var rule = Rule { word: @word(edit words), condition: none, actions: [] }
  if words.accept("if") {
    rule.condition = Condition {
      variable: @variable(edit words),
      comparison: words.next("a comparison such as < or =", comparison_for),
      value: words.integer(),
    }
  }

  words.keyword(":")
  rule.actions.push(@action(edit words))
  while words.accept(";") { rule.actions.push(@action(edit words)) }
  @current_script().rules.push(rule)
}

fn comparison_for(symbol: Str) -> Comparison? {
  Comparison.all.first_where(comparison => comparison.symbol == symbol)
}

fn Parser.action(edit self, edit words: Tokens) -> Action {
  if words.accept("send") { return :send(@actor_id(edit words), @word(edit words)) }
  if words.accept("reply") { return :reply(@word(edit words)) }
  if words.accept("after") { return :after(words.time(), @word(edit words)) }
  if words.accept("add") { return :add(@variable(edit words), words.integer()) }
  if words.accept("set") { return :set(@variable(edit words), words.integer()) }
  fail words.unexpected("send, reply, after, add or set")
}

// traffic ACTOR WORD at TIME
// traffic ACTOR WORD every TIME [from TIME] [until TIME]
fn Parser.traffic(edit self, edit words: Tokens) {
  to = @actor_id(edit words)
  word = @word(edit words)
  if words.accept("at") {
    once = Traffic.once(to, word, words.time())
    @current_script().traffic.push(once)
    return
  }

  if not words.accept("every") { fail words.unexpected("`at` or `every`") }
  interval = words.period()
  start = if words.accept("from") { words.time() } else { 0s }
  end: Duration? = if words.accept("until") { words.time() } else { none }
  if end is some(time) and time <= start {
    fail Mistake { message: "the traffic has to end after it starts" }
  }

  @current_script().traffic.push(Traffic { to, word, interval, start, end })
}

// crash HOST at TIME for TIME
fn Parser.crash(edit self, edit words: Tokens) {
  crash = Crash { host: @host_id(edit words), span: span(edit words) }
  @scenario.crashes.push(crash)
}

// cut HOST HOST at TIME for TIME
fn Parser.cut(edit self, edit words: Tokens) {
  cut = Cut { one: @host_id(edit words), other: @host_id(edit words), span: span(edit words) }
  if cut.one == cut.other {
    fail Mistake { message: "a host can't be cut off from itself" }
  }

  @scenario.cuts.push(cut)
}

fn span(edit words: Tokens) -> Span {
  words.keyword("at")
  start = words.time()
  words.keyword("for")
  Span { start, end: start + words.period() }
}

fn Parser.current_script(self) -> edit Script fails Mistake {
  @scenario.actors.last() else fail Mistake { message: "this line needs an `actor` line above it" }
}

fn Parser.host_id(self, edit words: Tokens) -> HostId {
  name = words.name()
  position = @scenario.hosts.find(name)
    else fail Mistake { message: "no `hosts` line above this one has `{name}`" }
  HostId(position)
}

fn Parser.actor_id(self, edit words: Tokens) -> ActorId {
  name = words.name()
  @actor_ids.get(name) else fail Mistake { message: "there's no actor `{name}`" }
}

fn Parser.word(edit self, edit words: Tokens) -> Word {
  name = words.name()
  if not @word_ids.has(name) {
    @word_ids[name] = Word(@scenario.words.size)
    @scenario.words.push(name)
  }

  @word_ids[name]
}

fn Parser.variable(edit self, edit words: Tokens) -> Size {
  name = words.name()
  edit variables = @current_script().variables
  if variables.find(name) is some(position) { return position }
  variables.push(name)
  variables.size - 1
}
