// Single questions, the help and the exit codes. Each other subject has a main_*.tests of its own.
import server/scenarios { run_command, write_file }
import ./helpers { hard_to_determinize, outgrows, tiny, tlachi }
import ./main_helpers { failed, printed, with_tool }

test "the four questions" with scenarios {
  with_tool(() => {
    expect run_command("english spell 1,042") == printed("one thousand forty-two\n")
    expect run_command("english parse 'one thousand forty-two'") == printed("1042\n")
    expect run_command("english at 2") == printed("2\t8000000000\teight billion\n")
    expect run_command("english find 8*10^9") == printed("2\n")
    expect run_command("english find 0 --below 10^2") == printed("100\n")
  })
}

test "a name that starts with a hyphen goes after --" with scenarios {
  with_tool(() => {
    write_file("morse", "alphabet . - h\nrule top\n0..2: -. -- -h")
    for number, name in ["-.", "--", "-h"] {
      expect run_command("morse --below 3 parse -- {name}") == printed("{number}\n")
    }
  })
}

test "the help doesn't offer to repeat an option" with scenarios {
  with_tool(() => {
    (command, gap) = each(("--help", 7), ("english list -h", 5))
    result = run_command(command)
    expect result.exit_code == 0 and not result.stdout.contains("repeated")
    expect result.stdout.contains(
      "--with LETTERS{" ".repeat(gap)}select names that have each of these letters\n"
    )
  })
}

test "a language that's too large to trace is still parsed" with scenarios {
  set_time_limit(120s)
  with_tool(() => {
    write_file("marked", hard_to_determinize(14).replace("a b c d", "a b"))
    expect run_command("marked parse baabaabbaababbaaaaaaaababbabaaba --below 2^31")
      == printed("1234567890\n")
  })
}

test "a question with no answer exits with 1" with scenarios {
  with_tool(() => {
    outside = failed(1, "the shelf holds the numbers from 0 to 999999999999999")
    expect run_command("english spell 10^15") == outside
    expect run_command("english find 10^15") == outside
    expect run_command("english at 0") == failed(1, "positions run from 1 to 1000000000000000")
    expect run_command("english spell -1") == failed(1, `"-1" isn't a number from 0 to 10^15`)
    expect run_command("english parse umpteen")
      == failed(1, `no number on the shelf is named "umpteen"`)
  })
}

test "a bad command line or a missing file exits with 2" with scenarios {
  with_tool(() => {
    expect run_command("klingon at 1") == failed(2, `"klingon": no such file or folder`)
    expect run_command("english at 1 --below 0").exit_code == 2
    expect run_command("english at 1 --below 10^16").exit_code == 2
    expect run_command("english").exit_code == 2
    expect run_command("--help").stdout.contains("usage")
  })
}

test "a refused grammar exits with 3" with scenarios {
  with_tool(() => {
    write_file("twins", tiny("0..2: a b a"))
    expect run_command("twins spell 1 --below 3")
      == failed(3, `twins is refused: 0 and 2 are both named "a"`)
    expect run_command("twins spell 1")
      == failed(3, `twins is refused: 3 has no name, because rule "top" has no line for 3`)
    expect run_command("english spell 1 --max-states 500")
      == failed(3, "english is refused: {outgrows(500)}")
  })
}

test "so does one whose words run together, or whose ranges leave a gap" with scenarios {
  with_tool(() => {
    write_file("twins", "alphabet a b\nrule n\n0..2: b a aa\n3.. by 3: \{q}\{r}\n")
    expect run_command("twins check --below 5")
      == failed(3, `twins is refused: 2 and 4 are both named "aa"`)
    write_file(
      "gap",
      "alphabet a b c\nrule n\n0..1: a b\n2..6 by 2: \{q}c\{r}\n8.. by 2: \{q}c\{r}\n",
    )
    expect run_command("gap list --below 10")
      == failed(3, `gap is refused: 7 has no name, because rule "n" has no line for 7`)
  })
}

// As the limit rises, each stage of compiling, selecting and counting gets its turn to outgrow it.
test "whatever outgrows the state limit, the reason names the option that gets past it"
    with scenarios {
  with_tool(() => {
    write_file("grammar", each(tlachi, hard_to_determinize(6), tiny(`0..1: a b; 2.. by 2: {q}{r}`)))
    command =
      "grammar --below 2^20 {each("check", "at 1 --match '*a????'", "count --match '*a????'")}"
    var limit = 1
    loop {
      result = run_command("{command} --max-states {limit}")
      if result.exit_code == 0 { break }
      expect result.exit_code == 3 and result.stderr.contains("--max-states raises")
      limit += limit / 2 + 1
    }

    expect limit > 1
  })
}
