// A selection's options, and the `count` command.
import server/scenarios { CommandResult, run_command, write_file }
import ./helpers { dunnish, outgrows, tiny, tlachi, zigguri }
import ./main_helpers { failed, printed, with_tool }

test "positions count within a selection" with scenarios {
  with_tool(() => {
    questions = "at 1\nat 10^6\nat 3199999\nfind 2\nfind 44032000030032\nspell 7\nparse seven\n"
    answers = [
      "1\t50\tfifty",
      "1000000\t44032000030032\tforty-four trillion thirty-two billion thirty thousand thirty-two",
      "3199999\t2000000002002\ttwo trillion two thousand two",
      "3031579\n1000000\nseven\n7\n",
    ]

    expect run_command("english ask --without e", input: questions) == printed(answers.join("\n"))
    expect run_command("--without e english at 1") == printed("1\t50\tfifty\n")
    expect run_command("english --without=e find 2") == printed("3031579\n")
    slot = "--match 's?x*[ne]' --length 8..9 --ignore {each("' -'", "'- '", "-", "-q")}"
    expect run_command("english list --below 1000 --from 2 {slot}")
      == printed("2\t69\tsixty-nine\n3\t61\tsixty-one\n")
  })
}

test "what's outside a selection has no position" with scenarios {
  with_tool(() => {
    expect run_command("english find 7 --without e") == failed(1, "7 isn't selected")
    expect run_command("english find 30 --without e --below 10")
      == failed(1, "30 isn't selected, since the shelf holds the numbers from 0 to 9")
    expect run_command("english {each("at", "list --from")} 4 --without e --below 10")
      == failed(1, "positions run from 1 to 3")
  })
}

test "an empty selection lists nothing, and has no first position" with scenarios {
  with_tool(() => {
    expect run_command("english list --with k") == printed("")
    expect run_command("english {each("at", "list --from")} 1 --with k")
      == failed(1, "no entry is selected")
    expect run_command("english find 1 --with k") == failed(1, "1 isn't selected")
  })
}

test "a long list or ask keeps to the selection" with scenarios {
  with_tool(() => {
    whole = run_command("english list --below 5000 --count 5000").stdout
    var rows = "", questions = "", answers = ""
    for index, row in whole.lines().filter(each => not each.contains("v")) {
      [_, number, name] = row.split('\t').list() else panic("a row has three parts")
      rows += "{index + 1}\t{number}\t{name}\n"
      questions += "find {number}\nfind {name}\nat {index + 1}\nspell 5\nparse five\n"
      answers += "{index + 1}\n{index + 1}\n{index + 1}\t{number}\t{name}\nfive\n5\n"
    }

    expect run_command("english list --below 5000 --count 5000 --without v") == printed(rows)
    expect run_command("english ask --below 5000 --without v", input: questions) == printed(answers)
  })
}

test "spell, parse, check and a grammar's faults go by the whole shelf" with scenarios {
  with_tool(() => {
    for command in ["spell 7", "parse seven", "check"] {
      expect run_command("english {command} --without e") == run_command("english {command}")
    }

    write_file("twins", tiny("0..2: a b a"))
    expect run_command("twins at 1 --below 3 --without a")
      == failed(3, `twins is refused: 0 and 2 are both named "a"`)
  })
}

test "count prints how many are selected, the smallest and the largest" with scenarios {
  with_tool(() => {
    write_file("tlachi", tlachi)
    write_file("dunnish", dunnish)
    expect run_command("english count --without e") == printed("3199999\t2\t66066066066066\n")
    expect run_command("tlachi count --match 'yetl*' --with tz --without u")
      == printed("14520\t480400\t639999\n")
    expect run_command("dunnish count --with 'n|g' --without ng --length '0..<12'")
      == printed("35\t10\t6687075336192\n")
    expect run_command("english count --with k") == printed("0\n")
    expect run_command("english count --with z") == printed("1\t0\t0\n")
  })
}

test "with no selection, count covers the whole shelf" with scenarios {
  with_tool(() => {
    all = each("", "--ignore e", "--match '*'")
    expect run_command("english count {all}") == printed("1000000000000000\t0\t999999999999999\n")
    expect run_command("english count --below 12 {all}") == printed("12\t0\t11\n")
  })
}

test "a bad selection exits with 2, whatever the command" with scenarios {
  with_tool(() => {
    for option in ["--match a", "--with a", "--without a", "--length 3", "--ignore a"] {
      result = run_command("english {option} list {option}")
      expect result.exit_code == 2 and result.stderr.contains("was given twice")
    }

    twice = run_command("english count --without e --without o")
    expect twice.exit_code == 2 and twice.stdout == "" and twice.stderr.contains("was given twice")
    expect run_command("english find 0 --below 5 --below 2") == printed("2\n")
    expect run_command("english list --match 'twenty-*' --ignore ' -'")
      == failed(2, `--match: "-" is an ignored letter`)
    expect run_command("english spell 1 --ignore é")
      == failed(2, `--ignore: "é" isn't in the alphabet`)
    expect run_command("english check --length 9..7")
      == failed(2, "--length: the range 9..7 is empty")
  })
}

fn no_letter(option: Str, character: Str) -> CommandResult {
  failed(2, "{option}: \"{character}\" isn't in the alphabet, except inside longer letters")
}

test "an option can't name a character that's only a part of longer letters" with scenarios {
  with_tool(() => {
    write_file("tlachi", tlachi)
    for option in ["--match", "--with", "--without", "--ignore"] {
      expect run_command("tlachi count {option} h") == no_letter(option, "h")
      expect run_command("tlachi spell 1 {option} 'ac|h'") == no_letter(option, "c")
      expect run_command("tlachi count {option} ch").exit_code == 0
    }

    expect run_command("tlachi list --match '*[az]'") == no_letter("--match", "z")
    expect run_command("tlachi list --match 'c?*' --ignore c") == no_letter("--match", "c")
  })
}

test "unless a join strands it in some name on the shelf" with scenarios {
  with_tool(() => {
    // 3 is "gngh", which is g, ng and h.
    rules = "rule n\n0..1: a g\n2.. by 2: \"\{q}n\{end r}\"\nrule end\n0..1: a gh"
    write_file("join", "alphabet n g ng gh a\n{rules}")
    expect run_command("join list --below 4 --with h") == printed("1\t3\tgngh\n")
    expect run_command("join count --below 4 --with h --length 1") == printed("0\n")
    expect run_command("join list --below 3 --with h") == no_letter("--with", "h")
  })
}

test "a selection that outgrows the state limit exits with 3" with scenarios {
  with_tool(() => {
    options = "--match '*e{"?".repeat(30)}' --max-states 5000"
    expect run_command("english at 1 {options}")
      == failed(3, "the selection is refused: {outgrows(5000)}")
    expect run_command("english spell 1 {options}") == printed("one\n")
  })
}

test "but spell never builds it, so it still answers" with scenarios {
  with_tool(() => {
    write_file("zigguri", zigguri)
    options = "--match '*u{"?".repeat(60)}' --max-states 20000"
    expect run_command("zigguri spell 999,999,999,999,999 {options}") == printed(
      "ilimmu-ušu u aša-nimin ĝeš u imin-ušu šar u ilimmu-nimin šargal u eš-ha kur u ussu-niš abzu "
        + "u eš-ha mul u imin-ninnu dingir u ia zipa\n"
    )
  })
}
