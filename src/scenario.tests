import random
import ./helpers { first_players, group_of }

test "a scenario with every kind of line" {
  scenario = parse("""
    # Longest-standing first.
    players Ann Bo Cy
    host Cy
    rehost 0.1s

    at 2s  cut Ann,Bo > Cy  # One way.
    at 1.5s propose *
    at 2s heal Cy - *
    delay Ann - Bo 80ms
    jitter Ann > Bo 5ms
    loss Ann > Bo 100%
    run 1m
    """)

  ann_to_bo = Links { from: group_of([0]), to: group_of([1]), both_ways: false }
  expect scenario.players == ["Ann", "Bo", "Cy"] and scenario.host == 2 and scenario.length == 1m
  expect scenario.margin == 100ms
  expect scenario.steps.map(step => step.time) == [0s, 0s, 0s, 1.5s, 2s, 2s]
  expect scenario.steps[4].text == "cut Ann,Bo > Cy"
  expect scenario.steps.map(step => step.action) == [
    :change(:delay(80ms), Links { ..ann_to_bo, both_ways: true }),
    :change(:jitter(5ms), ann_to_bo),
    :change(:loss(100), ann_to_bo),
    :propose(group_of([0, 1, 2])),
    :change(:cut, Links { from: group_of([0, 1]), to: group_of([2]), both_ways: false }),
    :change(:heal, Links { from: group_of([2]), to: group_of([0, 1, 2]), both_ways: true }),
  ]
}

test "the first player hosts, and the run outlasts the last step, unless the scenario says" {
  scenario = parse("players Ann Bo\nat 5s cut Ann - Bo\nat 1s propose Bo")
  expect scenario.host == 0 and scenario.length == 35s and scenario.margin is none
}

fn mistake_in(text: Str) -> Text {
  _ = parse(text) catch e { return "{e.line}: {e.message}" }
  "none"
}

test mistake_in {
  ""                                     => "1: there's no `players` line"
  "\nhost A"                             => "2: the `players` line has to come first"
  "players"                              => "1: a session has 1 to 8 players"
  "players A B C D E F G H I"            => "1: a session has 1 to 8 players"
  "players A A"                          => "1: two players are named A"
  "players A,B"                          => "1: `A,B` can't be a name"
  "players A *"                          => "1: `*` can't be a name"
  "players A\nplayers B"                 => "2: there's already a `players` line"
  "players A\nhost A\nhost A"            => "3: there's already a `host` line"
  "players A\nrun 1s\nrun 2s"            => "3: there's already a `run` line"
  "players A\nhost"                      => "2: expected `host NAME`"
  "players A\nrun"                       => "2: expected `run TIME`"
  "players A\nat 1s"                     => "2: expected a time and an action after `at`"
  "players A B\ncut A B"                 => "2: expected `cut A - B`"
  "players A B\ndelay A - B"             => "2: expected `delay A - B TIME`"
  "players A B\nloss A - B"              => "2: expected `loss A - B PERCENT`"
  "players A B\npropose A B"             => "2: expected `propose A` or `propose A,B`"
  "players A B\njoin A B"                => "2: expected `join A` or `join A,B`"
  "players A B\ncut A < B"               => "2: expected `-` or `>` between the two ends, and not `<`"
  "players A B\ncut A - A"               => "2: a link needs two players"
  "players A B\ncut A - C"               => "2: no player is named `C`"
  "players A B\nsnip A - B"              => "2: `snip` isn't cut, heal, delay, jitter, loss, propose or join"
  "players A B\nloss A - B 101%"         => "2: expected a whole percentage from 0% to 100%, and not `101%`"
  "players A\nrun 1s\nat 2s propose A"   => "3: the run ends before `propose A` happens"
  "players A\nat 2s propose A\nrun 1s"   => "3: the run ends before `propose A` happens"
  "guests A"                             => "1: the `players` line has to come first"
  "players A\nguests"                    => "2: expected `guests A` or `guests A B`"
  "players A\nguests A"                  => "2: two players are named A"
  "players A\nguests B B"                => "2: two players are named B"
  "players A\nguests B,C"                => "2: `B,C` can't be a name"
  "players A B C D E F G\nguests H I"    => "2: there can be at most 8 players and guests in all"
  "players A\nguests B\nguests C"        => "3: there's already a `guests` line"
  "players Ann Bo\nguests Ivy\nhost Ivy" => "3: Ivy is a guest, and can't host session 1"
  "players A\nrehost"                    => "2: expected `rehost TIME`"
  "players A\nrehost 1s 2s"              => "2: expected `rehost TIME`"
  "players A B\nrehost 0ms"              => "2: the margin has to be more than zero"
  "players A\nrehost 100ms\nrehost 50ms" => "3: there's already a `rehost` line"
  "players A B\nat 2s rehost 100ms"      => "2: `rehost` isn't cut, heal, delay, jitter, loss, propose or join"
}

test "guests are numbered after the players, and * includes them" {
  scenario = parse("players A B C D E F\n\n# Late.\nguests Ivy Jo#7 #Kit\njoin *\njoin Jo#7")
  expect scenario.guests == ["Ivy", "Jo#7"] and scenario.founders() == first_players(6)
  expect scenario.steps.map(step => step.action) == [:join(first_players(8)), :join(group_of([7]))]
}

test "no line comes between the players and the guests" {
  expect mistake_in("players A\n{each("host A", "run 0s", "rehost 1s", "propose A")}\nguests B")
    == "3: the `guests` line has to come straight after `players`"
}

test "a time can't be negative, lack a unit, or split a millisecond" {
  word = each("-1s", "5", "1500us")
  expect mistake_in("players A\n{each("run", "rehost")} {word}")
    == "2: expected a time in whole milliseconds, such as 250ms or 1.5s, and not `{word}`"
}

test "a gamertag is kept whole, and so are the players after it" {
  expect parse("players Ann#12 Bo").players == ["Ann#12", "Bo"]
}

// With few characters, a `#` often comes at the start, middle or end of a word.
test "the players are the words before any comment, or the line is refused" (seed: u32) {
  var rng = random.new(seed), line = "players"
  var names = List<Text>(), is_comment = false
  for _ in 0..rng.between(1, 9) {
    pieces = List.filled_by(rng.between(1, 4), _ => ["#", "Ann", "é", "12", "_", ";"][rng.below(6)])
    line += "{[" ", "\t", "  "][rng.below(3)]}{pieces.join("")}"
    if pieces[0] == "#" { is_comment = true }
    if not is_comment { names.push(pieces.join("")) }
  }

  if 1 <= names.size <= 8 and Set.of(names).size == names.size {
    expect parse(line).players == names
  } else {
    expect parse(line) fails Mistake { line: 1, .. }
  }
}

test "on every kind of line, a # is part of the word that it touches" {
  line = each(
    "host B#2",
    "run 5s",
    "rehost 5ms",
    "cut A#1 - B#2",
    "at 1s heal * > A#1,B#2",
    "delay A#1 - * 5ms",
    "jitter A#1 - * 5ms",
    "loss A#1 - * 5%",
    "propose A#1,B#2",
    "join A#1,B#2",
  )
  text = "players A#1 B#2\n{line}"
  expect parse("{text} #note") == parse(text)
  expect mistake_in("{text}#note").ends_with("#note`")
}
