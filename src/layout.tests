import ./model

const street = "junction a b c\npipe main a b\nsource gate a\n"

// What's wrong with the lines that follow the three in `street`.
fn complaint(lines: Str) -> Text {
  _ = parse("{street}{lines}\n") catch e {
    :bad_line(number, message) = e else panic("the street has a source")
    return "{number}: {message}"
  }

  "accepted"
}

test "reads each kind of line" {
  read = parse(
    street + "valve v main b stuck\ncustomer home main\ncustomer clinic b protected meters 12\n"
  )
  valve = Valve { name: "v", pipe: "main", junction: "b", is_stuck: true }
  expect read.pipes.get("main") == 3
  expect read.links == [
    Link { from: 3, to: 4, valve },
    Link { from: 3, to: 0, valve: none },
    Link { from: 4, to: 1, valve: none },
  ]
  expect read.sources == [Source { name: "gate", place: 0 }]
  expect read.customers == [
    Customer { name: "home", place: 3, is_protected: false, meters: 1 },
    Customer { name: "clinic", place: 1, is_protected: true, meters: 12 },
  ]
}

test "two valves at one end of a pipe are in series" {
  read = parse(street + "valve old main b stuck\nvalve new main b\n")
  expect read.links.map(link => (link.from, link.to)) == [(3, 4), (4, 5), (3, 0), (5, 1)]
}

test "comments, blank lines, tabs, CR LF and a byte-order mark make no difference" {
  text = "\u{feff}# A street\r\n\r\n junction\ta  b c # three\r\npipe main a b\r\nsource gate a\r\n"
  expect parse(text) == parse(street)
}

test "a name can be used before it's declared, and by things of different kinds" {
  expect complaint("valve 1 1 d\ncustomer 1 1\nsource 1 1\npipe 1 c d\njunction d") == "accepted"
}

test "a line that doesn't fit the layout is refused" {
  expect complaint("\nhose h a b") == "5: expected junction, pipe, valve, source or customer"
  expect complaint("junction") == "4: expected junction NAME..."
  expect complaint("pipe p a") == "4: expected pipe NAME JUNCTION JUNCTION"
  expect complaint("valve v main a stuk") == "4: expected valve NAME PIPE JUNCTION [stuck]"
  expect complaint("source s a b") == "4: expected source NAME PLACE"
  expect complaint("customer c a protect")
    == "4: expected customer NAME PLACE [protected] [meters N]"
  expect complaint("# note\rpipe p b c") == "4: there's a control character in this line"
}

test "a word that begins with # is neither a comment nor a name, after a line's first" {
  tag = each("#2", "##", "#stuck")
  line = each("junction d {tag}", "valve {tag} main a", "valve v main a stuck\t{tag} # note")
  expect complaint(line).starts_with("4: \"{tag}\" begins with #")
}

test "meters are written in digits, from 1 to a million" {
  for (digits, meters) in [("1", 1), ("040", 40), ("1000000", 1_000_000)] {
    expect parse("{street}customer meters a meters {digits}\n").customers[0].meters == meters
  }

  bad = each(
    "0",
    "1000001",
    "-1",
    "+1",
    "1.0",
    "1e3",
    "1,000",
    "1_000",
    "٣",
    "18446744073709551617",
  )
  expect complaint("customer c a meters {bad}")
    == "4: expected a number of meters from 1 to 1000000, in digits"
}

test "meters come once, at the end of the line" {
  ending = each("meters", "2", "protected 2", "meters 2 protected", "meters 2 meters 2")
  expect complaint("customer c a {ending}")
    == "4: expected customer NAME PLACE [protected] [meters N]"
}

test "a name that's unknown or repeated is refused" {
  expect complaint("pipe p a B") == "4: there's no junction named B"
  expect complaint("pipe p a main") == "4: there's no junction named main"
  expect complaint("valve v a b") == "4: there's no pipe named a"
  expect complaint("customer c d") == "4: there's no pipe or junction named d"
  expect complaint("pipe a b c") == "4: line 1 already has a pipe or junction named a"
  expect complaint("junction d d") == "4: line 4 already has a pipe or junction named d"
  expect complaint("source gate b") == "4: line 3 already has a source named gate"
  expect complaint("valve v main a\nvalve v main b") == "5: line 4 already has a valve named v"
  expect complaint("customer c a\ncustomer c b") == "5: line 4 already has a customer named c"
}

test "a valve has to be at one clear end of its pipe" {
  expect complaint("valve v main c") == "4: main has no end at c"
  expect complaint("pipe p c c") == "4: p has both ends at c: split it at another junction"
}

test "the mistake of the earliest pass is reported, even if others are on earlier lines" {
  mistakes = [
    ("source tank c", "source tank feeds nothing, since no pipe ends at c"),
    ("valve v main c", "main has no end at c"),
    ("pipe p a d", "there's no junction named d"),
    ("junction a", "line 1 already has a pipe or junction named a"),
    ("junction", "expected junction NAME..."),
  ]

  var lines = ""
  for at, (line, message) in mistakes {
    lines.add("{line}\n")
    expect complaint(lines) == "{4 + at}: {message}"
  }
}

test "a description with no source is refused, and so is an empty one" {
  expect parse(each("junction a b\npipe main a b\n", "", "\n", "\u{feff}")) fails :no_source
}

test "a source is refused just where there's no pipe" (seed: u64) {
  town = model.untidy_town(seed)
  for place in 0..town.place_count() {
    description = model.Town { ..town, sources: town.sources + [place] }.description()
    if town.is_piped(place) {
      expect parse(description).sources.size == town.sources.size + 1
    } else {
      expect parse(description) fails :bad_line(_, _)
    }
  }
}

type Word = junction | pipe | valve | source | customer | stuck | protected | meters | a | b | main

test "any line is either read or refused" (lines: List<List<Word>>, junk: Text) {
  _ = complaint(lines.map(words => words.map(word => word.name).join(" ")).join("\n"))
  _ = complaint(junk)
}
