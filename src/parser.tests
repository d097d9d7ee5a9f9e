const shop = """
  hosts east west  # two machines
  run 3s

  actor ann at east
    traffic cart put every 10ms from 1s until 2s
  actor cart at west takes 2ms
    on put if items >= 3: set items 0; send ann full
    on put: add items 1; reply ok; after 1s put
  """

test "reads hosts, actors, rules and traffic" {
  scenario = parse(shop)
  expect scenario.hosts == ["east", "west"] and scenario.length == 3s
  expect scenario.words == ["put", "full", "ok"]
  expect scenario.actors[0].traffic
    == [Traffic { to: ActorId(1), word: Word(0), interval: 10ms, start: 1s, end: 2s }]
  expect scenario.actors[1] == Script {
    name: "cart",
    home: HostId(1),
    handling_time: 2ms,
    variables: ["items"],
    rules: [
      Rule {
        word: Word(0),
        condition: Condition { variable: 0, comparison: :at_least, value: 3 },
        actions: [:set(0, 0), :send(ActorId(0), Word(1))],
      },
      Rule {
        word: Word(0),
        condition: none,
        actions: [:add(0, 1), :reply(Word(2)), :after(1s, Word(0))],
      },
    ],
  }
}

// Returns the complaint about a line that follows two good ones.
fn complaint(line: Str) -> Text {
  _ = parse("hosts east west\nactor ann at east\n{line}") catch e { return e.message }
  "accepted"
}

test complaint {
  "hosts east"                               => "there's already a host `east`"
  "actor ann at west"                        => "there's already an actor `ann`"
  "actor 7 at west"                          => "expected a name, but found `7`"
  "actor bo at north"                        => "no `hosts` line above this one has `north`"
  "actor bo at east fast"                    => "expected the end of the line, but found `fast`"
  "on hi: send bo hi"                        => "there's no actor `bo`"
  "on hi: reply hi;"                         => "expected send, reply, after, add or set, but the line ends"
  "on hi if n ~ 1: reply hi"                 => "expected a comparison such as < or =, but found `~`"
  "on hi: add n 9223372036854775808"         => "expected a whole number, but found `9223372036854775808`"
  "traffic ann hi every 0s"                  => "expected a time above zero, such as 250ms or 3s, but found `0s`"
  "traffic ann hi every 1s from 2s until 2s" => "the traffic has to end after it starts"
  "run 1s\nrun 2s"                           => "`run` is given twice"
  "delay 5ms to 1ms"                         => "the shorter delay comes first"
  "loss 101%"                                => "expected a percentage from 0% to 100%, but found `101%`"
  "crash east at 1s"                         => "expected `for`, but the line ends"
  "cut east east at 1s for 1s"               => "a host can't be cut off from itself"
  "cost -1"                                  => "expected a number of messages, but found `-1`"
  "traffic ann hi"                           => "expected `at` or `every`, but the line ends"
  "walk 1s"                                  => "a line can't begin with `walk`"
  "capacity west 0\ncapacity 1000000000"     => "accepted"
  "capacity"                                 => "expected a capacity from 0 to a billion, but the line ends"
  "capacity -1"                              => "expected a capacity from 0 to a billion, but found `-1`"
  "capacity east 1.5"                        => "expected a capacity from 0 to a billion, but found `1.5`"
  "capacity east 1000000001"                 => "expected a capacity from 0 to a billion, but found `1000000001`"
  "capacity north 1"                         => "no `hosts` line above this one has `north`"
  "capacity 1\ncapacity 1"                   => "`capacity` is given twice"
  "capacity east 1\ncapacity east 1"         => "`capacity east` is given twice"
  "capacity 3 at 1s"                         => "a capacity with `at` needs a host"
  "capacity east 3 at"                       => "expected a time such as 250ms or 3s, but the line ends"
  "capacity east 1000000001 at 1s"           => "expected a capacity from 0 to a billion, but found `1000000001`"
  "capacity east 0 at 0s"                    => "accepted"
  "capacity 0\ncapacity east 1 at 0s"        => "host `east` starts with a load of 1, over its capacity of 0"
  "actor bo at east pinned size 1000000000"  => "accepted"
  "actor bo at east size 0"                  => "expected a size from 1 to a billion, but found `0`"
  "actor bo at east size 1000000001"         => "expected a size from 1 to a billion, but found `1000000001`"
  "actor bo at east takes 1ms size 2"        => "expected the end of the line, but found `size`"
}

test "a mistake comes with its line" {
  expect parse("\n# a comment\non hi: reply hi") fails ParseError {
    line: 3,
    message: "this line needs an `actor` line above it",
  }
}

test "a host has its own capacity, or else the general one, wherever that's written" {
  scenario = parse("hosts a b\ncapacity b 0\ncapacity 7\nhosts c d\ncapacity d 9")
  expect List.filled_by(4, host => scenario.capacity_of(HostId(host))) == [7, 0, 7, 9]
  expect parse("hosts a b\ncapacity b 1").capacity_of(HostId(0)) is none
}

test "a host can't start over its capacity" {
  crowd = """
    hosts east west
    capacity 3
    actor ann at east cost 5 size 3 takes 2ms
    actor db at west pinned size 3
    actor cart at west
    """
  expect parse(crowd) fails ParseError {
    line: 2,
    message: "host `west` starts with a load of 4, over its capacity of 3",
  }

  expect parse("{crowd}\ncapacity west 4") succeeds
  expect parse("{crowd}\ncapacity west 0") fails ParseError { line: 6, .. }
}

test "changes may come in any order, and don't alter the capacity that a host starts with" {
  scenario = parse("hosts a b\ncapacity b 2 at 3s\ncapacity 7\ncapacity b 9 at 1s")
  expect scenario.capacity_of(HostId(1)) == 7 and not scenario.changes.has(HostId(0))
  expect scenario.changes[HostId(1)]
    == [Change { at: 1s, capacity: 9 }, Change { at: 3s, capacity: 2 }]
}
