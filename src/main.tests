// These tests run the real main on a simulated machine.
import tasks
import server/scenarios { CommandResult, run_command, start_command, write_file }
import ./towns { mill_town, ring_town, street, twin_town, two_streets }

fn with_tool(scene: fn()) {
  scenarios.run(main, autostart: false, files: [("street", street)], scene)
}

// A plan or a refusal, or the answer that the valves are too few.
fn answer(pipe: Str, exit_code: u8, text: Str) -> CommandResult {
  CommandResult { exit_code, stdout: "Damaged pipe: {pipe}\n\n{text}\n" }
}

// The report of bad input.
fn complaint(message: Str) -> CommandResult {
  CommandResult { exit_code: 2, stderr: "shutoff: {message}\n" }
}

// ---- Plans ----

test "reads a file or standard input" with scenarios {
  with_tool(() => {
    expected = answer("main", 0, """
      Close 1 valve:
        v1 (on main at a)

      1 customer loses service:
        home
      """)
    expect run_command("street main") == expected
    expect run_command("- main", input: street) == expected
  })
}

test "only the list of losses shows meters" with scenarios {
  with_tool(() => {
    input = street + "customer flats b meters 1200\njunction far\ncustomer estate far meters 7\n"
    expect run_command("- main", input: input) == answer("main", 0, """
      Close 1 valve:
        v1 (on main at a)

      2 customers lose service (1,201 meters):
        home
        flats (1,200 meters)

      Without supply even before the shutoff:
        estate
      """)
  })
}

test "a pipe that has no gas needs no closures, and takes nobody's service" with scenarios {
  with_tool(() => {
    input = "junction a b c d\npipe main b c\npipe spur a d\nsource gate a\ncustomer home main\n"
    expect run_command("- main", input: input) == answer("main", 0, """
      No valves need closing: no source is connected to this pipe.

      No customer loses service.

      Without supply even before the shutoff:
        home
      """)
  })
}

test "a description may have a byte-order mark and CR LF endings" with scenarios {
  with_tool(() => {
    town = """
      junction a b c d
      pipe live a b
      pipe new c d
      valve V1 new c
      source gate a
      customer bakery live protected
      customer estate new meters 30

      """
    input = "\u{feff}" + town.replace("\n", "\r\n")
    expect run_command("- new", input: input) == answer("new", 0, """
      No valves need closing: no source is connected to this pipe.

      No customer loses service.

      Without supply even before the shutoff:
        estate
      """)
  })
}

test "a plan that can't be written doesn't count as a success" with scenarios {
  with_tool(() => {
    process = start_command("street main")
    process.close_output()
    expect process.wait_for_exit(1m) == 3
  })
}

// ---- Trading valves against the outage ----

test "a plan says how small the outage could be" with scenarios {
  with_tool(() => {
    expect run_command("- high", input: mill_town) == answer("high", 0, """
      Close 1 valve:
        T (on trunk at gate)

      4 customers lose service (49 meters):
        bakery
        flats (40 meters)
        shops (5 meters)
        cottages (3 meters)

      The smallest possible outage is 4 meters (see --least-outage).
      """)
  })
}

test "the smallest outage follows the lists, and leaves out those who never had supply"
    with scenarios {
  with_tool(() => {
    input = twin_town + """
      junction far
      customer flats left meters 40
      customer forge right
      customer dairy right meters 1
      customer estate far meters 1000000

      """
    expect run_command("- high", input: input) == answer("high", 0, """
      Close 5 valves:
        R (on right at gate)
        RH (on rh at h)
        L1 (on l1 at x)
        L2 (on l2 at x)
        L3 (on l3 at x)

      2 customers lose service:
        forge
        dairy

      Without supply even before the shutoff:
        estate

      The smallest possible outage is 0 meters (see --least-outage).
      """)
  })
}

test "--least-outage closes more valves to cut off fewer meters" with scenarios {
  with_tool(() => {
    expect run_command("- high --least-outage", input: mill_town) == answer("high", 0, """
      Close 3 valves:
        A1 (on a1 at x)
        A2 (on a2 at x)
        B (on back at hub)

      2 customers lose service (4 meters):
        bakery
        cottages (3 meters)
      """)
  })
}

test "--max-valves gives the smallest outage that so many valves can" with scenarios {
  with_tool(() => {
    expect run_command("- high --max-valves 2", input: mill_town) == answer("high", 0, """
      Close 2 valves:
        M (on mill at hub)
        B (on back at hub)

      3 customers lose service (44 meters):
        bakery
        flats (40 meters)
        cottages (3 meters)

      The smallest possible outage is 4 meters (see --least-outage).
      """)
    expect run_command("- high --max-valves 2 --least-outage", input: mill_town)
      == run_command("- high --max-valves 2", input: mill_town)
  })
}

test "--max-valves closes no valve that saves nobody" with scenarios {
  with_tool(() => {
    input = mill_town.replace("customer cottages lane meters 3\n", "")
    expect run_command("- high --max-valves 9 --least-outage", input: input)
      == answer("high", 0, """
        Close 3 valves:
          A1 (on a1 at x)
          A2 (on a2 at x)
          B (on back at hub)

        1 customer loses service:
          bakery
        """)
  })
}

test "too few valves are answered with the fewest that would do" with scenarios {
  with_tool(() => {
    input = mill_town + "customer clinic mill protected meters 2\n"
    expect run_command("- high --max-valves 1", input: input) == answer("high", 5, """
      No acceptable set has at most 1 valve. The fewest is 3.
      """)
  })
}

test "--max-valves takes any whole number, and nothing else" with scenarios {
  with_tool(() => {
    expect run_command("street main --max-valves 0")
      == answer("main", 5, "No acceptable set has at most 0 valves. The fewest is 1.")
    for good in ["1", "01", "99999999999999999999999"] {
      expect run_command("street main --max-valves {good}") == run_command("street main")
    }

    for bad in ["", "-1", "+1", "1.5", "two"] {
      rejected = run_command("street main --max-valves {bad}")
      expect rejected.exit_code == 2 and rejected.stdout.is_empty()
    }
  })
}

// ---- Named valves ----

test "the rest of the plan is built around a named valve" with scenarios {
  with_tool(() => {
    expect run_command("- high --close M", input: mill_town) == answer("high", 0, """
      Close 2 valves:
        M (on mill at hub)
        B (on back at hub)

      3 customers lose service (44 meters):
        bakery
        flats (40 meters)
        cottages (3 meters)
      """)
  })
}

test "a named valve is in the plan even if it isn't needed" with scenarios {
  with_tool(() => {
    expect run_command("- high --close A1", input: mill_town) == answer("high", 0, """
      Close 2 valves:
        T (on trunk at gate)
        A1 (on a1 at x)

      4 customers lose service (49 meters):
        bakery
        flats (40 meters)
        shops (5 meters)
        cottages (3 meters)

      The smallest possible outage is 4 meters (see --least-outage).
      """)
  })
}

test "named valves are listed once each, in the order of the description" with scenarios {
  with_tool(() => {
    expect run_command("- high --close B2 --close M --close B1 --close M", input: mill_town)
      == answer("high", 0, """
        Close 3 valves:
          M (on mill at hub)
          B1 (on b1 at y)
          B2 (on b2 at y)

        3 customers lose service (44 meters):
          bakery
          flats (40 meters)
          cottages (3 meters)
        """)
  })
}

test "--least-outage keeps a named valve" with scenarios {
  with_tool(() => {
    expect run_command("- high --close L --least-outage", input: mill_town)
      == answer("high", 0, """
        Close 4 valves:
          A1 (on a1 at x)
          A2 (on a2 at x)
          B (on back at hub)
          L (on lane at y)

        2 customers lose service (4 meters):
          bakery
          cottages (3 meters)
        """)
  })
}

test "a named valve counts toward --max-valves" with scenarios {
  with_tool(() => {
    expect run_command("- high --close L --max-valves 3", input: mill_town)
      == answer("high", 0, """
        Close 3 valves:
          M (on mill at hub)
          B (on back at hub)
          L (on lane at y)

        3 customers lose service (44 meters):
          bakery
          flats (40 meters)
          cottages (3 meters)

        The smallest possible outage is 4 meters (see --least-outage).
        """)
  })
}

test "a named valve counts toward the fewest that would do" with scenarios {
  with_tool(() => {
    expect run_command("- high --close L --max-valves 1", input: mill_town)
      == answer("high", 5, """
        No acceptable set has at most 1 valve. The fewest is 2.
        """)
  })
}

test "those whom a named valve cuts off lose service" with scenarios {
  with_tool(() => {
    input = ring_town.replace("cottages lane", "cottages lane meters 1200")
    expect run_command("- east --close V5", input: input) == answer("east", 0, """
      Close 2 valves:
        V2 (on north at nw)
        V5 (on south at sw)

      4 customers lose service (1,203 meters):
        bakery
        laundry
        school
        cottages (1,200 meters)
      """)
  })
}

// ---- The time limit ----

test "a plan says so if the time limit cut its search short" with scenarios {
  with_tool(() => {
    hurried = run_command("- main --time-limit 0s", input: two_streets())
    expect hurried.exit_code == 4 and hurried.stdout.contains("Close 6 valves:")
    expect hurried.stdout.ends_with("This plan is acceptable, but a better one may exist.\n")

    patient = run_command("- main --time-limit 1h", input: two_streets())
    expect patient.exit_code == 0 and patient.stdout.contains("Close 5 valves:")
    expect patient == run_command("- main", input: two_streets())
    expect run_command("street main --time-limit 0s") == run_command("street main")
  })
}

// The exit code when the description takes this long to arrive.
fn exit_code_after(delay: Duration, arguments: Str) -> Int? {
  process = start_command(arguments)
  _ = tasks.sleep(delay)
  process.type_text(two_streets())
  process.close_input()
  process.wait_for_exit(1m)
}

test "the search stops just when the limit that was given has passed since the start"
    with scenarios {
  with_tool(() => {
    expect exit_code_after(29s, "- main --time-limit 30s") == 0
    expect exit_code_after(31s, "- main --time-limit 30s") == 4
    expect exit_code_after(1000h, "- main") == 0
  })
}

test "a stopped search never says that the valves are too few, but warns of a plan with more"
    with scenarios {
  with_tool(() => {
    input = two_streets()
    expect run_command("- main --max-valves 4", input: input).exit_code == 5

    hurried = run_command("- main --max-valves {each(4, 5)} --time-limit 0s", input: input)
    expect hurried.exit_code == 4 and hurried.stdout.contains("Close 6 valves:")
    expect hurried.stdout.ends_with("""
      No customer loses service.

      This plan closes more valves than --max-valves allows.

      Time ran out. This plan is acceptable, but a better one may exist.

      """)
  })
}

test "a search that's stopped at once closes the valves nearest to the damage" with scenarios {
  with_tool(() => {
    input = twin_town + "customer bakery high\n"
    expect run_command("- high --max-valves 5 --time-limit 0s", input: input)
      == answer("high", 4, """
        Close 6 valves:
          L1 (on l1 at x)
          L2 (on l2 at x)
          L3 (on l3 at x)
          R1 (on r1 at y)
          R2 (on r2 at y)
          R3 (on r3 at y)

        1 customer loses service:
          bakery

        This plan closes more valves than --max-valves allows.

        Time ran out. This plan is acceptable, but a better one may exist.
        """)
  })
}

test "a stopped search still gives the smallest possible outage" with scenarios {
  with_tool(() => {
    input = mill_town.replace("customer cottages lane meters 3\n", "")
    expect run_command("- high --max-valves 2 --time-limit 0s", input: input)
      == answer("high", 4, """
        Close 1 valve:
          T (on trunk at gate)

        3 customers lose service (46 meters):
          bakery
          flats (40 meters)
          shops (5 meters)

        The smallest possible outage is 1 meter (see --least-outage).

        Time ran out. This plan is acceptable, but a better one may exist.
        """)
  })
}

// ---- Refusals of the pipe ----

test "a refusal names everyone in the way" with scenarios {
  with_tool(() => {
    input = street + """
      junction c apart
      pipe side b c
      valve v2 side b
      source tank b
      customer clinic main protected
      customer school c protected
      customer prison apart protected

      """
    expect run_command("- main", input: input) == answer("main", 1, """
      No acceptable set of closures exists.

      In the way:
        source tank has a path to the damage with no working valve on it
        protected customer clinic has a path to the damage with no working valve on it
        protected customer school gets gas only through pipework that can't be closed off from the damage
        protected customer prison has no supply even with every valve open

      No valve repair would help.
      """)
  })
}

test "a refusal names the stuck valves that are to blame" with scenarios {
  with_tool(() => {
    seized = street.replace("v1 main a", "v1 main a stuck")
    expect run_command("- main", input: seized) == answer("main", 1, """
      No acceptable set of closures exists.

      In the way:
        source gate has a path to the damage with no working valve on it

      Repairing 1 stuck valve would make a shutoff possible:
        v1 (on main at a)
      """)
    expect run_command("- main", input: seized + "customer clinic b protected\n")
      == answer("main", 1, """
        No acceptable set of closures exists.

        In the way:
          source gate has a path to the damage with no working valve on it
          protected customer clinic has a path to the damage with no working valve on it

        Repairing 1 stuck valve would clear some of that:
          v1 (on main at a)

        Still in the way with every valve working:
          protected customer clinic has a path to the damage with no working valve on it
        """)
  })
}

test "a refusal gives each customer's cause again after the repairs" with scenarios {
  with_tool(() => {
    input = """
      junction a b c apart
      pipe main a b
      pipe side b c
      valve V1 main a stuck
      valve V2 side b
      source gate a
      customer clinic main protected
      customer school c protected
      customer prison apart protected
      customer bakery side

      """
    expect run_command("- main", input: input) == answer("main", 1, """
      No acceptable set of closures exists.

      In the way:
        source gate has a path to the damage with no working valve on it
        protected customer clinic has a path to the damage with no working valve on it
        protected customer school gets gas only through pipework that can't be closed off from the damage
        protected customer prison has no supply even with every valve open

      Repairing 1 stuck valve would clear some of that:
        V1 (on main at a)

      Still in the way with every valve working:
        protected customer clinic has a path to the damage with no working valve on it
        protected customer school gets gas only through pipework that can't be closed off from the damage
        protected customer prison has no supply even with every valve open
      """)
  })
}

test "a refusal is the same whatever the options" with scenarios {
  with_tool(() => {
    options = each(
      "",
      "--max-valves 0",
      "--least-outage --time-limit 0s",
      "--close V1",
      "--close V3",
      "--close V6",
    )
    expect run_command("- west {options}", input: ring_town) == answer("west", 1, """
      No acceptable set of closures exists.

      In the way:
        protected customer hospital gets gas only through pipework that can't be closed off from the damage

      Repairing 1 stuck valve would make a shutoff possible:
        V6 (on west at nw)
      """)
  })
}

// ---- Refusals of the named valves ----

test "a named valve that's stuck is refused" with scenarios {
  with_tool(() => {
    options = each("", "--max-valves 0", "--least-outage --time-limit 0s")
    expect run_command("- high --close H {options}", input: mill_town) == answer("high", 1, """
      No acceptable set of closures exists with the named valves.

      In the way:
        valve H is stuck open

      Repairing 1 stuck valve would make a shutoff possible:
        H (on high at x)
      """)
  })
}

test "a named valve that cuts off a protected customer is refused" with scenarios {
  with_tool(() => {
    expect run_command("- east --close V1", input: ring_town) == answer("east", 1, """
      No acceptable set of closures exists with the named valves.

      In the way:
        protected customer hospital has no supply once the named valves are closed

      No valve repair would help.
      """)
  })
}

test "a stuck named valve and a customer who is cut off are refused together, before too few valves"
    with scenarios {
  with_tool(() => {
    expect run_command("- east --close V1 --close V3 --max-valves 1", input: ring_town)
      == answer("east", 1, """
        No acceptable set of closures exists with the named valves.

        In the way:
          valve V3 is stuck open
          protected customer hospital has no supply once the named valves are closed

        Repairing 1 stuck valve would clear some of that:
          V3 (on east at ne)

        Still in the way with every valve working:
          protected customer hospital has no supply once the named valves are closed
        """)
  })
}

test "a repair can open another route to a customer whom a named valve puts in the way"
    with scenarios {
  with_tool(() => {
    input = """
      junction a b c h
      pipe direct a h
      pipe feed a b
      pipe side b h
      pipe main b c
      valve D direct a
      valve F feed a
      valve S side b
      valve M main b stuck
      source gate a
      customer clinic h protected

      """
    expect run_command("- main", input: input).exit_code == 0
    expect run_command("- main --close D", input: input) == answer("main", 1, """
      No acceptable set of closures exists with the named valves.

      In the way:
        protected customer clinic is left by the named valves with gas only through pipework that can't be closed off from the damage

      Repairing 1 stuck valve would make a shutoff possible:
        M (on main at b)
      """)
    expect run_command("- main --close D", input: input.replace(" stuck", "")).exit_code == 0
  })
}

test "a named valve can leave a customer fed only past a damaged spur" with scenarios {
  with_tool(() => {
    input = """
      junction gate cross ward end
      pipe direct gate ward
      pipe feed gate cross
      pipe side cross ward
      pipe spur cross end
      valve D direct gate
      valve F feed gate
      valve S side cross
      valve P spur cross stuck
      source city gate
      customer hospital ward protected
      customer cottages spur

      """
    expect run_command("- spur --close D", input: input) == answer("spur", 1, """
      No acceptable set of closures exists with the named valves.

      In the way:
        protected customer hospital is left by the named valves with gas only through pipework that can't be closed off from the damage

      Repairing 1 stuck valve would make a shutoff possible:
        P (on spur at cross)
      """)
  })
}

test "repairing a named valve isn't said to be enough if closing it would be refused"
    with scenarios {
  with_tool(() => {
    input = ring_town.replace("V1 trunk gate", "V1 trunk gate stuck")
    expect run_command("- east --close V1", input: input) == answer("east", 1, """
      No acceptable set of closures exists with the named valves.

      In the way:
        valve V1 is stuck open
        protected customer hospital has no supply once the named valves are closed

      Repairing 1 stuck valve would clear some of that:
        V1 (on trunk at gate)

      Still in the way with every valve working:
        protected customer hospital has no supply once the named valves are closed
      """)
  })
}

// ---- Bad input, and what only looks like it ----

test "bad input is reported, with nothing on standard output" with scenarios {
  with_tool(() => {
    write_file("typo", street + "pipe side b c\n")
    write_file("binary", [u8(0xff), '\n'])
    expect run_command("typo main") == complaint("typo:6: there's no junction named c")
    expect run_command("binary main") == complaint("binary: this isn't UTF-8 text")
    write_file("utf16", [u8(0xff), 0xfe, '#', 0, '\n', 0])
    expect run_command("utf16 main") == complaint("utf16: this isn't UTF-8 text")
    expect run_command("missing main") == complaint("\"missing\": no such file or folder")
    expect run_command("- main", input: "")
      == complaint("standard input: the network has no source")
    expect run_command("- main", input: "\u{feff}") == run_command("- main", input: "")
    expect run_command("street a") == complaint("there's no pipe named a")
    expect run_command("street").exit_code == 2
  })
}

test "an unknown valve is reported after other bad input, and before a refusal" with scenarios {
  with_tool(() => {
    unknown = complaint("there's no valve named V9")
    expect run_command("- high --close M --close V9", input: mill_town) == unknown
    expect run_command("- west --close V9 --close V8", input: ring_town) == unknown
    expect run_command("- ne --close V9", input: ring_town) == complaint("there's no pipe named ne")
    expect run_command("street side --close V9") == complaint("there's no pipe named side")
    expect run_command("- main --close V9", input: "")
      == complaint("standard input: the network has no source")
  })
}

test "a line with meters 0 is bad input" with scenarios {
  with_tool(() => {
    write_file("town.txt", mill_town.replace("meters 40", "meters 0"))
    expect run_command("town.txt high")
      == complaint("town.txt:22: expected a number of meters from 1 to 1000000, in digits")
  })
}

test "a tag number after a declaration is bad input, and doesn't swallow the rest of its line"
    with scenarios {
  with_tool(() => {
    advice = "begins with #, but after a declaration only a # by itself starts a comment"
    write_file("town.txt", ring_town.replace("ne stuck", "ne #2 stuck"))
    expect run_command("town.txt east") == complaint("town.txt:10: \"#2\" {advice}")

    write_file("town.txt", ring_town.replace("sw protected", "sw #2 protected"))
    expect run_command("town.txt east") == complaint("town.txt:20: \"#2\" {advice}")
  })
}

test "a # may still begin a line, and be inside a comment or a name" with scenarios {
  with_tool(() => {
    input = "#2 survey\n{ring_town.trim_end()}\t#\tward #2\n## end\n"
      .replace("pipe lane", "  #pipe old ne sw\npipe lane")
      .replace("V2 north nw", "V#2 north nw #")
      .replace("ne stuck", "ne stuck # tag #3")
    expect run_command("- east", input: input) == answer("east", 0, """
      Close 2 valves:
        V#2 (on north at nw)
        V4 (on east at se)

      2 customers lose service:
        bakery
        laundry
      """)
  })
}

fn cut_short(file: Str, line: Int) -> CommandResult {
  complaint(
    "{file}:{line}: this line has no ending, so the description may have been cut short. If it's whole, end this line"
  )
}

test "a description whose last line has no ending is bad input" with scenarios {
  with_tool(() => {
    town = ring_town.trim_end()
    write_file("town.txt", town.trim_suffix(" protected"))
    expect run_command("town.txt east") == cut_short("town.txt", 20)
    expect run_command("- east", input: "{town}\n# The north si") == cut_short("standard input", 21)
  })
}

test "a last line with no ending is reported before a bad line above it" with scenarios {
  with_tool(() => {
    write_file("town.txt", ring_town.replace("pipe north", "hose north").trim_end())
    expect run_command("town.txt east") == cut_short("town.txt", 20)
  })
}

test "wherever a line is cut, that's the mistake that's reported" with scenarios {
  with_tool(() => {
    // A cut may fall inside a character or a CR LF, or leave a name that's never declared.
    whole = "source gate a\r\n \n# Café\npipe main a b\njunction a b\ncustomer école b protected\n"
    for size in 1..whole.size {
      kept = whole.bytes[..size]
      if kept.last() == '\n' { continue }
      write_file("cut", kept)
      expect run_command("cut main") == cut_short("cut", kept.count(byte => byte == '\n') + 1)
    }
  })
}

test "a source at a junction where no pipe ends is bad input, even if there are others"
    with scenarios {
  with_tool(() => {
    no_trunk = ring_town
      .replace("pipe trunk gate nw\n", "")
      .replace("valve V1 trunk gate\n", "")
      .replace(" protected", "")
    write_file("town.txt", no_trunk)
    expect run_command("town.txt east")
      == complaint("town.txt:13: source city-gate feeds nothing, since no pipe ends at gate")

    write_file("town.txt", ring_town + "junction farm\nsource biogas farm\n")
    expect run_command("town.txt east")
      == complaint("town.txt:22: source biogas feeds nothing, since no pipe ends at farm")
  })
}

test "a source may be on any pipe or at its end, and a customer at any junction" with scenarios {
  with_tool(() => {
    input = ring_town + """
      junction farm yard barn
      pipe spur farm yard
      source biogas spur
      source tank farm
      customer dairy yard
      customer stable barn

      """
    expect run_command("- east", input: input) == answer("east", 0, """
      Close 2 valves:
        V2 (on north at nw)
        V4 (on east at se)

      2 customers lose service:
        bakery
        laundry

      Without supply even before the shutoff:
        stable
      """)
  })
}
