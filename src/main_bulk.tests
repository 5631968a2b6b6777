// The `list` and `ask` commands, short and long.
import server/scenarios { run_command, write_file }
import ./helpers { english, tweet }
import ./library
import ./main_helpers { failed, printed, with_tool }
import ./queries

test "list prints a run of entries, and stops where the shelf ends" with scenarios {
  with_tool(() => {
    expect run_command("english list --below 4")
      == printed("1\t1\tone\n2\t3\tthree\n3\t2\ttwo\n4\t0\tzero\n")
    expect run_command("english list --below 4 --from 2 --count 1") == printed("2\t3\tthree\n")
    expect run_command("english list").stdout.count("\n") == 20
    expect run_command("english list --count 0") == printed("")
    expect run_command("english list --below 4 --from 5") == failed(1, "positions run from 1 to 4")
  })
}

test "ask answers each line with a line" with scenarios {
  with_tool(() => {
    expect run_command("english ask", input: "spell 12\r\nparse two hundred\nfind 8\nat 1")
      == printed("twelve\n200\n1\n1\t8\teight\n")
    expect run_command("english ask") == printed("")
  })
}

test "ask carries on past a question with no answer" with scenarios {
  with_tool(() => {
    result = run_command("english ask", input: "parse two \n\nspell 2\n")
    expect result.stdout.lines() == [
      `? no number on the shelf is named "two "`,
      "? expected spell NUMBER, parse NAME, find NUMBER or at POSITION",
      "two",
    ]

    expect result.stderr == "librarian: 2 questions had no answer\n" and result.exit_code == 1
  })
}

test "and keeps its answers level with the lines, however those end" with scenarios {
  with_tool(() => {
    write_file("tweet", tweet)
    name = "tuu ti wit pii"
    result = run_command(
      "tweet ask",
      input: "spell 83\r\n\nparse {name}\nparse {name} \nat 0\nfind {name}",
    )

    answers = [
      name,
      "? expected spell NUMBER, parse NAME, find NUMBER or at POSITION",
      "83",
      `? no number on the shelf is named "tuu ti wit pii "`,
      "? positions run from 1 to 1000000000000000",
      "330043208117295\n",
    ]

    expect result.stdout == answers.join("\n")
    expect result.stderr == "librarian: 3 questions had no answer\n" and result.exit_code == 1
  })
}

test "ask drops a byte-order mark only at the start, and a return only before a feed"
    with scenarios {
  with_tool(() => {
    result = run_command("english ask", input: "\u{feff}spell 1\n\u{feff}spell 1\nspell 1\r")
    expect result.stdout.lines() == [
      "one",
      "? expected spell NUMBER, parse NAME, find NUMBER or at POSITION",
      "? \"1\u{fffd}\" isn't a number from 0 to 10^15",
    ]

    expect run_command("english ask", input: "\u{feff}").stdout.count("\n") == 1
  })
}

test "a long list or ask goes on as a short one begins" with scenarios {
  with_tool(() => {
    shelved = library.compile(english)
    var rows = "", questions = ""
    for position in 1..=3000 {
      rows += "{queries.answer(shelved, :at, "{position}")}\n"
      questions += "at {position.zero_pad(100)}\n"
    }

    expect run_command("english list --count 3000") == printed(rows)
    expect run_command("english ask", input: questions) == printed(rows)
    result = run_command("english ask", input: "\n{questions}at {"9".repeat(150_000)}")
    expect result.stdout.count("\n") == 3002 and result.stdout.contains(rows)
    expect result.stderr == "librarian: 2 questions had no answer\n" and result.exit_code == 1
  })
}
