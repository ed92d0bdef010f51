// These tests run the real main on a simulated machine.
import server/scenarios { CommandResult, run_command, start_command, write_file }
import ./garden { Border }
import ./samples

// The maze that seed 1 grows in a 6 by 4 garden, and the same with gates N1 and E4.
const readme_plan = """
  +--+--+--+--+--+--+
  |  |  |  |     |  |
  +  +  +  +  +--+  +
  |              |  |
  +--+--+  +--+  +  +
  |           |     |
  +  +--+  +--+--+  +
  |  |        |     |
  +--+--+--+--+--+--+

  """

const readme_gated_plan = """
  +  +--+--+--+--+--+
  |  |  |  |     |  |
  +  +  +  +  +--+  +
  |              |  |
  +--+--+  +--+  +  +
  |           |     |
  +  +--+  +--+--+  +
  |  |        |
  +--+--+--+--+--+--+

  """

fn with_tool(scene: fn()) { scenarios.run(main, autostart: false, scene) }

fn refusal(message: Str) -> CommandResult {
  CommandResult { exit_code: 1, stderr: "gatepost: {message}\n" }
}

fn unexpected_at(line: Int, column: Int) -> CommandResult {
  refusal("not a plan: line {line}, column {column}: expected a grid of +, -- and |")
}

fn misindented_at(line: Int) -> CommandResult {
  refusal(
    "not a plan: line {line} doesn't begin with the same spaces and tabs as the plan's first line"
  )
}

const mark = "\u{feff}"

// Makes each _ a no-break space.
fn unbroken(text: Str) -> Text { text.replace("_", "\u{a0}") }

fn indented(text: Str, indent: Str) -> Text {
  text.lines().map(line => "{indent}{line}\n").join("")
}

// ### The command line and the streams

test "a wrong command line exits with 2" with scenarios {
  with_tool(() => {
    for arguments in ["", "prune", "grow 3", "grow 0 3", "grow 3 -1", "grow 70000 70000"] {
      outcome = run_command(arguments)
      expect outcome.exit_code == 2 and outcome.stdout == "" and outcome.stderr != ""
    }
  })
}

test "draw reads a file or standard input" with scenarios {
  with_tool(() => {
    cell = "+--+\n|  |\n+--+\n"
    write_file("cell", cell)
    expect run_command("draw cell") == CommandResult { stdout: "╭───╮\n│   │\n╰───╯\n" }
    expect run_command("draw", input: cell) == run_command("draw cell")
    expect run_command("draw lost")
      == CommandResult { exit_code: 2, stderr: "gatepost: \"lost\": no such file or folder\n" }
  })
}

test "a reader that goes away ends the tool as a broken pipe does" with scenarios {
  with_tool(() => {
    process = start_command("grow 3 3")
    process.close_output()
    expect process.wait_for_exit(1m) == 141
  })
}

// ### Growing

test "grow prints a plan, which only a seed repeats" with scenarios {
  with_tool(() => {
    expect run_command("grow 2 1") == CommandResult { stdout: "+--+--+\n|     |\n+--+--+\n" }
    expect run_command("grow 9 9 --seed 1") == run_command("grow 9 9 --seed 1")
    expect run_command("grow 9 9 --seed 1") != run_command("grow 9 9 --seed 2")
    expect run_command("grow 9 9") != run_command("grow 9 9")
  })
}

test "grow opens the named gates, and keeps the seed's inner walls" with scenarios {
  with_tool(() => {
    expect run_command("grow 6 4 --seed 1") == CommandResult { stdout: readme_plan }
    expect run_command("grow 6 4 --seed 1 --gates e4,N1")
      == CommandResult { stdout: readme_gated_plan }
  })
}

test "several lists of gates are all read, but only the last seed is" with scenarios {
  with_tool(() => {
    expect run_command("grow 6 4 --seed 1 --gates N1 --gates E4")
      == CommandResult { stdout: readme_gated_plan }
    expect run_command("grow 6 4 --seed 2 --seed 1") == CommandResult { stdout: readme_plan }
  })
}

test "a wrong list of gates exits with 2, and the name at fault is quoted" with scenarios {
  with_tool(() => {
    for (option, reason) in [
      ("--gates=", "it needs at least one name, such as N1"),
      ("--gates N6,E5", `"E5" is off the garden`),
      ("--gates N1,n1", `"n1" is repeated`),
      ("--gates N1,", `"" isn't N, E, S or W and then a cell's number`),
      ("--gates -N1", `"-N1" isn't N, E, S or W and then a cell's number`),
      ("--gates X9 --gates S1", `"X9" isn't N, E, S or W and then a cell's number`),
      ("--gates N1,S2 --gates n01", `"n01" is repeated`),
      ("--gates= --gates S1", `"" isn't N, E, S or W and then a cell's number`),
      ("--gates S1 --gates=", `"" isn't N, E, S or W and then a cell's number`),
    ] {
      expect run_command("grow 6 4 {option}")
        == CommandResult { exit_code: 2, stderr: "gatepost: --gates: {reason} (see --help)\n" }
    }
  })
}

// Short names for a 2 by 2 garden, so that some are repeated, and two that are no gate.
table GateName | typed: Str | spot: (Border, Int)? {
  north        | "N1"       | (:north, 0)
  north_again  | "n01"      | (:north, 0)
  east         | "E2"       | (:east, 1)
  south        | "S2"       | (:south, 1)
  west         | "w1"       | (:west, 0)
  off_garden   | "E3"       | none
  empty        | ""         | none
}

// Each name after the first comes with whether it starts a new list.
type LaterNames = List<(GateName, Bool)> where it.size <= 4

test "every named gate is opened or the command is refused, however the names are split up" (
  first: GateName,
  later: LaterNames,
) with scenarios {
  var names: List<GateName> = [first], options = "--gates={first.typed}"
  for (name, starts_list) in later {
    names.push(name)
    options.add(if starts_list { " --gates={name.typed}" } else { ",{name.typed}" })
  }

  spots = names.filter_map(name => name.spot)
  with_tool(() => {
    outcome = run_command("grow 2 2 --seed 1 {options}")
    if Set.of(spots).size == names.size {
      closed = nursery.grow(Garden { width: 2, height: 2 }, 1)
      expect outcome == CommandResult { stdout: plan.write(samples.with_gates_at(closed, spots)) }
    } else {
      expect outcome.exit_code == 2 and outcome.stdout == ""
      expect outcome == run_command("grow 2 2 --gates={names.map(name => name.typed).join(",")}")
    }
  })
}

// ### Encoding, decoding and drawing

test "a plan becomes an inscription, and comes back" with scenarios {
  with_tool(() => {
    expect run_command("encode", input: readme_plan) == CommandResult { stdout: "FDPNRJYP\n" }
    write_file("post", "FDPN rjy\nP\n")
    expect run_command("decode post") == CommandResult { stdout: readme_plan }
  })
}

test "a gated plan becomes an inscription, and comes back" with scenarios {
  with_tool(() => {
    expect run_command("encode", input: readme_gated_plan)
      == CommandResult { stdout: "AFDBPKPVNYSW\n" }
    expect run_command("decode", input: "AFDBPKPVNYSW\n")
      == CommandResult { stdout: readme_gated_plan }
  })
}

test "a corridor's inscription isn't taken for a gated one" with scenarios {
  with_tool(() => {
    expect run_command("decode", input: "ACA\n")
      == CommandResult { stdout: "+--+\n|  |\n+  +\n|  |\n+  +\n|  |\n+--+\n" }
  })
}

test "draw shows gates as gaps" with scenarios {
  with_tool(() => {
    write_file(
      "plan.txt",
      """
        +--+  +--+--+--+--+
        |  |  |  |     |  |
        +  +  +  +  +--+  +
        |              |
        +--+--+  +--+  +  +
                    |     |
        +  +--+  +--+--+  +
        |  |        |     |
        +--+--+--+--+--+  +

        """,
    )
    expect run_command("draw plan.txt") == CommandResult {
      stdout: """
        ╭───╮   ╭───┬───────┬───╮
        │   │   │   │       │   │
        │   ╵   ╵   ╵   ╶───┤   ╵
        │                   │
        ╰───────╴   ╶───╮   ╵   ╷
                        │       │
        ╷   ╭───╴   ╶───┼───╴   │
        │   │           │       │
        ╰───┴───────────┴───╴   ╵

        """,
    }

    expect run_command("draw", input: unbroken("{mark}+_ +--+\r\n\r\n+--+--+\r\n\r\n"))
      == CommandResult { stdout: "·   ╶───╴\n\n╶───────╴\n" }
  })
}

// ### Damaged plans

const looped = "+--+--+\n|     |\n+  +  +\n|     |\n+--+--+\n"
const sealed = "+--+--+\n|  |  |\n+--+--+\n"

test "a plan that isn't a maze is refused" with scenarios {
  command = each("draw", "encode")
  with_tool(() => {
    expect run_command(command, input: looped)
      == refusal("not a maze: there's a loop through cell 2 of row 2")
    expect run_command(command, input: sealed)
      == refusal("not a maze: cell 2 of row 1 is sealed off from the first cell")

    // No route goes through the outside, and half a gap is no gate.
    expect run_command(
      command,
      input: "+  +--+--+\n|        |\n+  +--+--+\n|     |  |\n+--+--+  +\n",
    ) == refusal("not a maze: cell 3 of row 2 is sealed off from the first cell")
    expect run_command(command, input: "+--+--+\n      |\n+  +  +\n|\n+--+--+\n")
      == refusal("not a maze: there's a loop through cell 2 of row 2")
    expect run_command(command, input: "+  +--+\n|     |\n+--+ -+\n") == unexpected_at(3, 5)
  })
}

test "a common slip is refused with its place" with scenarios {
  command = each("draw", "encode")
  lines = readme_plan.lines()
  with_tool(() => {
    for (text, line, column) in [
      ("My maze:\n{readme_plan}", 1, 1),
      (indented(readme_plan, "> "), 1, 1),
      ("{readme_plan}Thanks\n", 10, 1),
      ("+{readme_plan[2..]}", 1, 2),
      ("+--+--+\n|     |\n+--+\n", 3, 7),
      ((lines[..3] + lines[4..]).join("\n"), 4, 1),
      ((lines[..4] + lines[5..]).join("\n"), 5, 1),
    ] {
      expect run_command(command, input: text) == unexpected_at(line, column)
    }

    for ending in ["", "\n", "\n\n\n"] {
      expect run_command(command, input: lines[..8].join("\n") + ending)
        == refusal("not a plan: it stops too soon, after line 8")
    }
  })
}

fn grown(options: Str) -> Text { run_command("grow 6 4 {options}").stdout }

test "a damaged plan that's the exact text of another maze is still accepted" with scenarios {
  with_tool(() => {
    lines = readme_plan.lines()
    cut_short = lines[..7].join("\n")
    no_top_row = lines[2..].join("\n")
    no_east_column = grown("--seed 2").lines().map(line => line[..16]).join("\n")
    no_last_bar = readme_plan.replace(lines[3], lines[3][..18])
    west_gated = grown("--seed 7 --gates W2")
    no_leading_spaces = west_gated.lines().map(line => line.trim_start()).join("\n")
    whole = grown("--seed 6")
    double_spaced_with_a_line_lost = (whole.lines()[..1] + whole.lines()[2..]).join("\n\n")
    two_plans = grown("--seed 1 --gates N1,S6") + "\n" + grown("--seed 2 --gates N1,S6")
    for (damaged, letters) in [
      (cut_short, "AFCCZOZAPZY"),
      (no_top_row, "AFCEXPRCJFP"),
      (no_east_column, "AEDAKAWXUH"),
      (no_last_bar, "AFDAHHETZYD"),
      (no_leading_spaces, "AFDAGVLLUVE"),
      (double_spaced_with_a_line_lost, "AFDBALFUJWCA"),
      (two_plans, "AFIDCPZNVOYQVHAFRZGCJNM"),
    ] {
      expect run_command("encode", input: damaged) == CommandResult { stdout: "{letters}\n" }
    }
  })
}

// ### Blank lines and indents

test "a double-spaced plan is read, and its faults are found in the text" with scenarios {
  with_tool(() => {
    write_file("plan.txt", "\r\n" + readme_plan.replace("\n", "\r\n\r\n"))
    expect run_command("encode plan.txt") == CommandResult { stdout: "FDPNRJYP\n" }
    expect run_command("draw", input: "\n+--+\n\n|   |\n\n+--+\n")
      == refusal("not a plan: line 4 isn't the same length as line 2")
    expect run_command("draw", input: "\n \n\t\n")
      == refusal("not a plan: a plan of W by H cells needs 2H + 1 lines of 3W + 1 characters")
  })
}

test "after a blank line, a refusal names the first place that's wrong" with scenarios {
  command = each("draw", "encode")
  with_tool(
    () => for (text, line, column) in [
      ("+--+--+\n\n|  ---|\n\n+--+--+\n", 3, 4),
      ("+--+\n\n   +\n\n+--+\n", 3, 4),
      ("+--+--+\n\n|  ---|\n+--+--+\n", 3, 4),
      ("+--+\n|  |\n\n|  |\n+--+\n", 4, 1),
    ] {
      expect run_command(command, input: text) == unexpected_at(line, column)
    }
  )
}

test "an indented plan is read" with scenarios {
  with_tool(() => {
    expect run_command("encode", input: indented(readme_plan, "    "))
      == CommandResult { stdout: "FDPNRJYP\n" }

    lines = [
      "",
      " ",
      "\t +  +--+--+--+--+--+\n",
      "\t |  |  |  |     |  |",
      "\t +  +  +  +  +--+  +",
      "\t |              |  |\n\t\n\n   ",
      "\t +--+--+  +--+  +  +",
      "\t |           |     |",
      "\t +  +--+  +--+--+  +\n\n",
      "\t |  |        |",
      "\t +--+--+--+--+--+--+\n",
    ]
    expect run_command("encode", input: lines.join("\n"))
      == CommandResult { stdout: "AFDBPKPVNYSW\n" }

    // The first row is empty.
    expect run_command("encode", input: "  +--+\n\n\n  +  +\n\n  |  |\n\n  +--+\n")
      == CommandResult { stdout: "AABBS\n" }

    text = "{mark}_\n_ +--+--+\n\n  |     |\n\n _+--+  +\n\n_ |     |\n\n  +--+--+\n\n"
    expect run_command("draw", input: unbroken(text))
      == CommandResult { stdout: "╭───────╮\n│       │\n├───╴   │\n│       │\n╰───────╯\n" }
  })
}

test "an indented plan's faults are found in the text, and its cells in the garden" with scenarios {
  command = each("draw", "encode")
  with_tool(
    () => for (text, expected) in [
      ("\n\n\t  +--+--+\n\n\t  |     x\n\n\t  +--+--+\n", unexpected_at(5, 10)),
      ("\n    +--+--+\n    |     |\n    +--+  +\n  |     |\n    +--+--+\n", misindented_at(5)),
      ("  +--+\n  |xx|\n  +--+\nThanks\n", misindented_at(4)),
      (
        "\n   +--+--+--+\n\n   |        |\n\n   +  +--+--+\n\n   |     |  |\n\n   +--+--+--+\n\n",
        refusal("not a maze: cell 3 of row 2 is sealed off from the first cell"),
      ),
      ("> +--+--+\n> |     |\n> +--+--+\n", unexpected_at(1, 1)),
    ] {
      expect run_command(command, input: text) == expected
    }
  )
}

// ### Invisible characters

test "pasted text is read as it looks" with scenarios {
  with_tool(() => {
    lines = [
      "+--+--+--+--+--+--+",
      "|_ |_ |_ |_ _  |_ |_",
      "+_ +_ +_ +_ +--+_ +",
      "|_ _ _ _ _ _ _ |_ |_",
      "+--+--+_ +--+_ +_ +",
      "|_ _ _ _ _  |_ _  |_",
      "+_ +--+_ +--+--+_ +",
      "|_ |_ _ _ _ |_ _  |_",
      "+--+--+--+--+--+--+",
      "_",
    ]
    write_file("plan.txt", unbroken("{mark}{lines.join("\r\n")}\r\n"))
    expect run_command("encode plan.txt") == CommandResult { stdout: "FDPNRJYP\n" }
    expect run_command("decode", input: unbroken("{mark}FDPN_rjyp_\n"))
      == CommandResult { stdout: readme_plan }
    expect run_command("draw", input: unbroken("{mark}+--+--+\n|_____x\n+--+--+\n"))
      == unexpected_at(2, 7)
  })
}

test "any other mark, character outside ASCII or stray byte is refused" with scenarios {
  var strays = [mark, "\u{2007}", "\u{202f}", "\u{200b}", "\u{85}", "à"].map(s => copy s.bytes)
  strays.append([[0xa0], [0xc2], [0xc2, 0xc2, 0xa0, 0xa0], [0xef, 0xbb], [0xff, 0xfe]])
  with_tool(
    () => for stray in strays {
      for letters in [concat([mark, stray, "FDPNRJYP"]), concat(["FDPN", stray, "RJYP\n"])] {
        expect run_command("decode", input: letters)
          == refusal("not an inscription: it should have only the letters A to Z")
      }

      for (text, line, column) in [
        (concat([mark, stray, "+--+\n|  |\n+--+\n"]), 1, 1),
        (concat(["+--+\n", stray, "|  |\n+--+\n"]), 2, 1),
        (concat([unbroken("+--+\n|__"), stray, "\n+--+\n"]), 2, 4),
      ] {
        expect run_command("draw", input: text) == unexpected_at(line, column)
      }
    }
  )
}

test "a leading mark and no-break spaces never change an answer or a refusal" (
  damage: (u8, u8)?,
  picks: u64,
) with scenarios {
  with_tool(() => {
    plan_text = readme_plan.replace("\n", " \n") + "  \n"
    for (command, whole) in [
      ("draw", plan_text),
      ("encode", plan_text),
      ("encode", readme_gated_plan.replace("\n", " \n")),
      ("encode", indented(readme_gated_plan.replace("\n", "\n\n"), "  ")),
      ("decode", " FDPN RJYP "),
    ] {
      var text = copy whole.bytes
      if damage is some((at, byte)) { text[Int(at) % text.size] = byte }

      var copied = if picks % 2 == 0 { copy mark.bytes } else { [] }
      for at, byte in text {
        is_picked = byte == ' ' and (picks >> (1 + at % 63)) & 1 == 0
        if is_picked { copied.extend("\u{a0}") } else { copied.push(byte) }
      }

      write_file("copied", copied)
      expected = run_command(command, input: text)
      expect run_command(command, input: copied) == expected
      expect run_command("{command} copied") == expected
    }
  })
}

// ### Wrong inscriptions, and the size limit

const too_large = "a garden can have at most 4,000,000 cells"

test "letters that aren't an inscription are refused" with scenarios {
  with_tool(() => {
    for (letters, reason) in [
      ("", "it has too few letters"),
      ("FDPNRJY", "it has too few letters"),
      ("FDPNRJYPA", "it has too many letters"),
      ("AAB", "a letter is wrong"),
      ("AAAEA", "it has more gates than its outer hedge has room for"),
      ("6x4", "it should have only the letters A to Z"),
      ("ZZZZZZZZZZZZ", too_large),
    ] {
      expect run_command("decode", input: letters) == refusal("not an inscription: {reason}")
    }
  })
}

test "a few letters can't ask for a vast garden" with scenarios {
  with_tool(() => {
    // The first two are 2,001 by 2,000 and 1 by 4,000,001, and the last has gates.
    for letters in ["XWLXWKA", "AWVZUUEA", "AQNNNNNNAA", "AORXQTTPSKA", "AXWLXWKBA"] {
      expect run_command("decode", input: letters) == refusal("not an inscription: {too_large}")
    }

    expect run_command("decode", input: "XWKXWKA")
      == refusal("not an inscription: it has too few letters")
  })
}

test "a vast garden isn't grown" with scenarios {
  with_tool(() => {
    for size in ["2001 2000", "30000 30000", "1 4000001", "4000001 1", "1 99999999999999999999"] {
      outcome = run_command("grow {size} --seed 1")
      expect outcome.exit_code == 2 and outcome.stdout == ""
      expect outcome.stderr.contains("4,000,000")
    }

    expect run_command("grow 0 3").stderr == "gatepost: WIDTH must be 1 to 4,000,000 (see --help)\n"
    expect run_command("grow 3 3 --seed 99999999999999999999").stderr
      == "gatepost: --seed is out of range (see --help)\n"
  })
}
