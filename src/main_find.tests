// What `find` makes of a name, and of text that could be a name or a number.
import server/scenarios { run_command, write_file }
import ./helpers { dunnish }
import ./main_helpers { failed, printed, with_tool }

fn neither(text: Str) -> Text {
  "\"{text}\" is neither a number from 0 to 10^15 nor a name on the shelf"
}

test "find takes a name as well as a number" with scenarios {
  with_tool(() => {
    write_file("morse", "alphabet . -\nrule number\n0..1: . -\n2.. by 2: \{q}\{r}")
    expect run_command("english find {each("fifteen", "15")}") == printed("113113113113114\n")
    expect run_command("morse find --below 8 -- --.") == printed("7\n")
    expect run_command("--help").stdout.contains("find NUMBER-OR-NAME")
  })
}

test "and so do the find lines of ask" with scenarios {
  with_tool(() => {
    write_file("dunnish", dunnish)
    questions = [
      "find tvaundduz\nfind 14\nat 622266074524234\nfind tvagros bakar\nfind nöþ",
      "find fiorundniuduz himmel gros seksundtegunduz hav ottagros ottaundfiorduz storm ottagros "
        + "elfundduz mang ottagros þriundfimduz\n",
    ]

    answers = [
      "622266074524234\n622266074524234\n622266074524234\t14\ttvaundduz",
      "640650691601973\n379863788336326\n126162300204395\n",
    ]

    expect run_command("dunnish ask", input: questions.join("\n")) == printed(answers.join("\n"))
    input = "find eight\nfind sixty-five\nfind zero\nfind 2*10\nparse sixty-five\n"
    expect run_command("english ask --below 100", input: input) == printed("1\n67\n100\n89\n65\n")
  })
}

test "a name's position counts within a selection" with scenarios {
  with_tool(() => {
    name = "forty-four trillion thirty-two billion thirty thousand thirty-two"
    expect run_command("english find '{name}' --without e") == printed("1000000\n")
    expect run_command("english find seven {each("--without e", "--with k")}")
      == failed(1, `"seven" isn't selected`)
  })
}

test "text that's neither a number nor a name on the shelf has no position" with scenarios {
  with_tool(() => {
    for text in ["umpteen", "Fifteen", " fifteen", "fifteen ", "", "-1", "10^16", "15 "] {
      expect run_command("english find '{text}'") == failed(1, neither(text))
    }

    expect run_command("english find 'one hundred' --below 100 {each("", "--without e")}")
      == failed(1, neither("one hundred"))
    expect run_command("english find sixtyfive --length 9 --ignore ' -'")
      == failed(1, neither("sixtyfive"))

    result = run_command("english ask", input: "find eight \nfind \u{1b}\nfind eight\n")
    expect result.stdout.lines() == ["? {neither("eight ")}", "? {neither("\u{fffd}")}", "1"]
    expect result.exit_code == 1
  })
}

// The shelf below 12 is 0, 1, 10, 100, 1000, 1001, 101, 1010, 1011, 11, 110 and 111.
test "text that's both a number and a name is the number, if that's on the shelf" with scenarios {
  with_tool(() => {
    write_file("binary", "alphabet 0 1\nrule number\n0..1: 0 1\n2.. by 2: \{q}\{r}")
    expect run_command("binary find 10 --below 12") == printed("8\n")
    expect run_command("binary find 10 --below 10") == printed("3\n")
    expect run_command("binary find 1010 --below 12") == printed("8\n")
    expect run_command("binary find 1{"0".repeat(49)}") == printed("51\n")
    expect run_command("binary find 1100 --below 12")
      == failed(1, "the shelf holds the numbers from 0 to 11")
    expect run_command("binary ask --below 12", input: "find 10\nfind 110\nparse 10\n")
      == printed("8\n11\n2\n")

    // A selection doesn't change what the text means.
    expect run_command("binary find 10 --below 12 --length 2") == failed(1, "10 isn't selected")
    expect run_command("binary find 110 --below 12 --length 3") == printed("3\n")
    expect run_command("binary find 110 --below 12 --length 2") == failed(1, `"110" isn't selected`)
  })
}
