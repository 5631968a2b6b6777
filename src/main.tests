// These tests run the real main on a simulated machine.
import server/scenarios { CommandResult, run_command, write_file }
import ./helpers { english, tiny }

fn with_tool(scene: fn()) {
  scenarios.run(main, autostart: false, files: [("english", english)], scene)
}

fn printed(text: Str) -> CommandResult { CommandResult { stdout: text } }

fn failed(exit_code: u8, message: Str) -> CommandResult {
  CommandResult { exit_code, stderr: "librarian: {message}\n" }
}

test "the four questions" with scenarios {
  with_tool(() => {
    expect run_command("english spell 1,042") == printed("one thousand forty-two\n")
    expect run_command("english parse 'one thousand forty-two'") == printed("1042\n")
    expect run_command("english at 2") == printed("2\t8000000000\teight billion\n")
    expect run_command("english find 8*10^9") == printed("2\n")
    expect run_command("english find 0 --below 10^2") == printed("100\n")
  })
}

test "a name that starts with a hyphen goes after --" with scenarios {
  with_tool(() => {
    write_file("morse", "alphabet . - h\nrule top\n0..2: -. -- -h")
    for number, name in ["-.", "--", "-h"] {
      expect run_command("morse --below 3 parse -- {name}") == printed("{number}\n")
    }
  })
}

test "a question with no answer exits with 1" with scenarios {
  with_tool(() => {
    outside = failed(1, "the shelf holds the numbers from 0 to 999999999999999")
    expect run_command("english spell 10^15") == outside
    expect run_command("english find 10^15") == outside
    expect run_command("english at 0") == failed(1, "positions run from 1 to 1000000000000000")
    expect run_command("english spell -1") == failed(1, `"-1" isn't a number from 0 to 10^15`)
    expect run_command("english parse umpteen")
      == failed(1, `no number on the shelf is named "umpteen"`)
  })
}

test "a bad command line or a missing file exits with 2" with scenarios {
  with_tool(() => {
    expect run_command("klingon at 1") == failed(2, `"klingon": no such file or folder`)
    expect run_command("english at 1 --below 0").exit_code == 2
    expect run_command("english at 1 --below 10^16").exit_code == 2
    expect run_command("english").exit_code == 2
    expect run_command("--help").stdout.contains("usage")
  })
}

test "a refused grammar exits with 3" with scenarios {
  with_tool(() => {
    write_file("twins", tiny("0..2: a b a"))
    expect run_command("twins spell 1 --below 3")
      == failed(3, `twins is refused: 0 and 2 are both named "a"`)
    expect run_command("twins spell 1")
      == failed(3, `twins is refused: 3 has no name, because rule "top" has no line for 3`)
    expect run_command("english spell 1 --max-states 500")
      == failed(3, "english is refused: its automaton outgrows the limit of 500 states")
  })
}

test "list prints a run of entries, and stops where the shelf ends" with scenarios {
  with_tool(() => {
    expect run_command("english list --below 4")
      == printed("1\t1\tone\n2\t3\tthree\n3\t2\ttwo\n4\t0\tzero\n")
    expect run_command("english list --below 4 --from 2 --count 1") == printed("2\t3\tthree\n")
    expect run_command("english list").stdout.count("\n") == 20
    expect run_command("english list --count 0") == printed("")
    expect run_command("english list --below 4 --from 5") == failed(1, "positions run from 1 to 4")
  })
}

test "ask answers each line with a line" with scenarios {
  with_tool(() => {
    expect run_command("english ask", input: "spell 12\r\nparse two hundred\nfind 8\nat 1")
      == printed("twelve\n200\n1\n1\t8\teight\n")
    expect run_command("english ask") == printed("")
  })
}

test "ask carries on past a question with no answer" with scenarios {
  with_tool(() => {
    result = run_command("english ask", input: "parse two \n\nspell 2\n")
    expect result.stdout.lines() == [
      `? no number on the shelf is named "two "`,
      "? expected spell NUMBER, parse NAME, find NUMBER or at POSITION",
      "two",
    ]

    expect result.stderr == "librarian: 2 questions had no answer\n" and result.exit_code == 1
  })
}

test "check describes a sound grammar" with scenarios {
  with_tool(() => {
    write_file("pair", tiny("0..1: ba ab"))
    expect run_command("pair check --below 2").stdout.lines() == [
      "Every number below 2 has a name of its own.",
      "states  7 shared, 4 deterministic",
      "first   ab (1)",
      "last    ba (0)",
    ]
  })
}

test "a long list or ask goes on as a short one begins" with scenarios {
  with_tool(() => {
    shelved = library.compile(english)
    var rows = "", questions = ""
    for position in 1..=3000 {
      rows += "{queries.answer(shelved, :at, "{position}")}\n"
      questions += "at {position.zero_pad(100)}\n"
    }

    expect run_command("english list --count 3000") == printed(rows)
    expect run_command("english ask", input: questions) == printed(rows)
    result = run_command("english ask", input: "\n{questions}at {"9".repeat(150_000)}")
    expect result.stdout.count("\n") == 3002 and result.stdout.contains(rows)
    expect result.stderr == "librarian: 2 questions had no answer\n" and result.exit_code == 1
  })
}

test "ask drops a byte-order mark only at the start, and a return only before a feed"
    with scenarios {
  with_tool(() => {
    result = run_command("english ask", input: "\u{feff}spell 1\n\u{feff}spell 1\nspell 1\r")
    expect result.stdout.lines() == [
      "one",
      "? expected spell NUMBER, parse NAME, find NUMBER or at POSITION",
      "? \"1\u{fffd}\" isn't a number from 0 to 10^15",
    ]

    expect run_command("english ask", input: "\u{feff}").stdout.count("\n") == 1
  })
}
