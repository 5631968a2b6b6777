// These tests run the real main on a simulated machine.
import server/scenarios { CommandResult, run_command, write_file }
import ./helpers { dunnish, english, hard_to_determinize, samples, tiny, tlachi }

fn with_tool(scene: fn()) {
  scenarios.run(main, autostart: false, files: [("english", english)], scene)
}

fn printed(text: Str) -> CommandResult { CommandResult { stdout: text } }

fn failed(exit_code: u8, message: Str) -> CommandResult {
  CommandResult { exit_code, stderr: "librarian: {message}\n" }
}

test "the four questions" with scenarios {
  with_tool(() => {
    expect run_command("english spell 1,042") == printed("one thousand forty-two\n")
    expect run_command("english parse 'one thousand forty-two'") == printed("1042\n")
    expect run_command("english at 2") == printed("2\t8000000000\teight billion\n")
    expect run_command("english find 8*10^9") == printed("2\n")
    expect run_command("english find 0 --below 10^2") == printed("100\n")
  })
}

test "a name that starts with a hyphen goes after --" with scenarios {
  with_tool(() => {
    write_file("morse", "alphabet . - h\nrule top\n0..2: -. -- -h")
    for number, name in ["-.", "--", "-h"] {
      expect run_command("morse --below 3 parse -- {name}") == printed("{number}\n")
    }
  })
}

test "a question with no answer exits with 1" with scenarios {
  with_tool(() => {
    outside = failed(1, "the shelf holds the numbers from 0 to 999999999999999")
    expect run_command("english spell 10^15") == outside
    expect run_command("english find 10^15") == outside
    expect run_command("english at 0") == failed(1, "positions run from 1 to 1000000000000000")
    expect run_command("english spell -1") == failed(1, `"-1" isn't a number from 0 to 10^15`)
    expect run_command("english parse umpteen")
      == failed(1, `no number on the shelf is named "umpteen"`)
  })
}

test "a bad command line or a missing file exits with 2" with scenarios {
  with_tool(() => {
    expect run_command("klingon at 1") == failed(2, `"klingon": no such file or folder`)
    expect run_command("english at 1 --below 0").exit_code == 2
    expect run_command("english at 1 --below 10^16").exit_code == 2
    expect run_command("english").exit_code == 2
    expect run_command("--help").stdout.contains("usage")
  })
}

test "a refused grammar exits with 3" with scenarios {
  with_tool(() => {
    write_file("twins", tiny("0..2: a b a"))
    expect run_command("twins spell 1 --below 3")
      == failed(3, `twins is refused: 0 and 2 are both named "a"`)
    expect run_command("twins spell 1")
      == failed(3, `twins is refused: 3 has no name, because rule "top" has no line for 3`)
    expect run_command("english spell 1 --max-states 500") == failed(
      3,
      "english is refused: its automaton outgrows the limit of 500 states, which --max-states raises",
    )
  })
}

test "list prints a run of entries, and stops where the shelf ends" with scenarios {
  with_tool(() => {
    expect run_command("english list --below 4")
      == printed("1\t1\tone\n2\t3\tthree\n3\t2\ttwo\n4\t0\tzero\n")
    expect run_command("english list --below 4 --from 2 --count 1") == printed("2\t3\tthree\n")
    expect run_command("english list").stdout.count("\n") == 20
    expect run_command("english list --count 0") == printed("")
    expect run_command("english list --below 4 --from 5") == failed(1, "positions run from 1 to 4")
  })
}

test "ask answers each line with a line" with scenarios {
  with_tool(() => {
    expect run_command("english ask", input: "spell 12\r\nparse two hundred\nfind 8\nat 1")
      == printed("twelve\n200\n1\n1\t8\teight\n")
    expect run_command("english ask") == printed("")
  })
}

test "ask carries on past a question with no answer" with scenarios {
  with_tool(() => {
    result = run_command("english ask", input: "parse two \n\nspell 2\n")
    expect result.stdout.lines() == [
      `? no number on the shelf is named "two "`,
      "? expected spell NUMBER, parse NAME, find NUMBER or at POSITION",
      "two",
    ]

    expect result.stderr == "librarian: 2 questions had no answer\n" and result.exit_code == 1
  })
}

test "check describes a sound grammar" with scenarios {
  with_tool(() => {
    write_file("pair", tiny("0..1: ba ab"))
    expect run_command("pair check --below 2").stdout.lines() == [
      "Every number below 2 has a name of its own.",
      "states  7 shared, 4 deterministic",
      "first   ab (1)",
      "last    ba (0)",
    ]
  })
}

test "a long list or ask goes on as a short one begins" with scenarios {
  with_tool(() => {
    shelved = library.compile(english)
    var rows = "", questions = ""
    for position in 1..=3000 {
      rows += "{queries.answer(shelved, :at, "{position}")}\n"
      questions += "at {position.zero_pad(100)}\n"
    }

    expect run_command("english list --count 3000") == printed(rows)
    expect run_command("english ask", input: questions) == printed(rows)
    result = run_command("english ask", input: "\n{questions}at {"9".repeat(150_000)}")
    expect result.stdout.count("\n") == 3002 and result.stdout.contains(rows)
    expect result.stderr == "librarian: 2 questions had no answer\n" and result.exit_code == 1
  })
}

test "ask drops a byte-order mark only at the start, and a return only before a feed"
    with scenarios {
  with_tool(() => {
    result = run_command("english ask", input: "\u{feff}spell 1\n\u{feff}spell 1\nspell 1\r")
    expect result.stdout.lines() == [
      "one",
      "? expected spell NUMBER, parse NAME, find NUMBER or at POSITION",
      "? \"1\u{fffd}\" isn't a number from 0 to 10^15",
    ]

    expect run_command("english ask", input: "\u{feff}").stdout.count("\n") == 1
  })
}

test "positions count within a selection" with scenarios {
  with_tool(() => {
    questions = "at 1\nat 10^6\nat 3199999\nfind 2\nfind 44032000030032\nspell 7\nparse seven\n"
    answers = [
      "1\t50\tfifty",
      "1000000\t44032000030032\tforty-four trillion thirty-two billion thirty thousand thirty-two",
      "3199999\t2000000002002\ttwo trillion two thousand two",
      "3031579\n1000000\nseven\n7\n",
    ]

    expect run_command("english ask --without e", input: questions) == printed(answers.join("\n"))
    expect run_command("--without e english at 1") == printed("1\t50\tfifty\n")
    expect run_command("english --without=e find 2") == printed("3031579\n")
    slot = "--match 's?x*[ne]' --length 8..9 --ignore {each("' -'", "'- '", "-", "-q")}"
    expect run_command("english list --below 1000 --from 2 {slot}")
      == printed("2\t69\tsixty-nine\n3\t61\tsixty-one\n")
  })
}

test "what's outside a selection has no position" with scenarios {
  with_tool(() => {
    expect run_command("english find 7 --without e") == failed(1, "7 isn't selected")
    expect run_command("english find 30 --without e --below 10")
      == failed(1, "30 isn't selected, since the shelf holds the numbers from 0 to 9")
    expect run_command("english {each("at", "list --from")} 4 --without e --below 10")
      == failed(1, "positions run from 1 to 3")
  })
}

test "an empty selection lists nothing, and has no first position" with scenarios {
  with_tool(() => {
    expect run_command("english list --with k") == printed("")
    expect run_command("english {each("at", "list --from")} 1 --with k")
      == failed(1, "no entry is selected")
    expect run_command("english find 1 --with k") == failed(1, "1 isn't selected")
  })
}

test "spell, parse, check and a grammar's faults go by the whole shelf" with scenarios {
  with_tool(() => {
    for command in ["spell 7", "parse seven", "check"] {
      expect run_command("english {command} --without e") == run_command("english {command}")
    }

    write_file("twins", tiny("0..2: a b a"))
    expect run_command("twins at 1 --below 3 --without a")
      == failed(3, `twins is refused: 0 and 2 are both named "a"`)
  })
}

test "a bad selection exits with 2, whatever the command" with scenarios {
  with_tool(() => {
    for option in ["--match a", "--with a", "--without a", "--length 3", "--ignore a"] {
      result = run_command("english {option} list {option}")
      expect result.exit_code == 2 and result.stderr.contains("was given twice")
    }

    expect run_command("english find 0 --below 5 --below 2") == printed("2\n")
    expect run_command("english list --match 'twenty-*' --ignore ' -'")
      == failed(2, `--match: "-" is an ignored letter`)
    expect run_command("english spell 1 --ignore é")
      == failed(2, `--ignore: "é" isn't in the alphabet`)
    expect run_command("english check --length 9..7")
      == failed(2, "--length: the range 9..7 is empty")
  })
}

test "the help doesn't offer to repeat an option" with scenarios {
  with_tool(() => {
    (command, gap) = each(("--help", 7), ("english list -h", 5))
    result = run_command(command)
    expect result.exit_code == 0 and not result.stdout.contains("repeated")
    expect result.stdout.contains(
      "--with LETTERS{" ".repeat(gap)}select names that have each of these letters\n"
    )
  })
}

test "a selection that outgrows the state limit exits with 3" with scenarios {
  with_tool(() => {
    options = "--match '*e{"?".repeat(30)}' --max-states 5000"
    expect run_command("english at 1 {options}") == failed(
      3,
      "the selection is refused: its automaton outgrows the limit of 5000 states, which --max-states raises",
    )
    expect run_command("english spell 1 {options}") == printed("one\n")
  })
}

test "a long list or ask keeps to the selection" with scenarios {
  with_tool(() => {
    whole = run_command("english list --below 5000 --count 5000").stdout
    var rows = "", questions = "", answers = ""
    for index, row in whole.lines().filter(each => not each.contains("v")) {
      [_, number, name] = row.split('\t').list() else panic("a row has three parts")
      rows += "{index + 1}\t{number}\t{name}\n"
      questions += "find {number}\nfind {name}\nat {index + 1}\nspell 5\nparse five\n"
      answers += "{index + 1}\n{index + 1}\n{index + 1}\t{number}\t{name}\nfive\n5\n"
    }

    expect run_command("english list --below 5000 --count 5000 --without v") == printed(rows)
    expect run_command("english ask --below 5000 --without v", input: questions) == printed(answers)
  })
}

test "count prints how many are selected, the smallest and the largest" with scenarios {
  with_tool(() => {
    write_file("tlachi", tlachi)
    write_file("dunnish", dunnish)
    expect run_command("english count --without e") == printed("3199999\t2\t66066066066066\n")
    expect run_command("tlachi count --match 'yetl*' --with tz --without u")
      == printed("14520\t480400\t639999\n")
    expect run_command("dunnish count --with 'n|g' --without ng --length '0..<12'")
      == printed("35\t10\t6687075336192\n")
    expect run_command("english count --with k") == printed("0\n")
    expect run_command("english count --with z") == printed("1\t0\t0\n")
  })
}

test "with no selection, count covers the whole shelf" with scenarios {
  with_tool(() => {
    all = each("", "--ignore e", "--match '*'")
    expect run_command("english count {all}") == printed("1000000000000000\t0\t999999999999999\n")
    expect run_command("english count --below 12 {all}") == printed("12\t0\t11\n")
  })
}

fn neither(text: Str) -> Text {
  "\"{text}\" is neither a number from 0 to 10^15 nor a name on the shelf"
}

test "find takes a name as well as a number" with scenarios {
  with_tool(() => {
    write_file("morse", "alphabet . -\nrule number\n0..1: . -\n2.. by 2: \{q}\{r}")
    expect run_command("english find {each("fifteen", "15")}") == printed("113113113113114\n")
    expect run_command("morse find --below 8 -- --.") == printed("7\n")
    expect run_command("--help").stdout.contains("find NUMBER-OR-NAME")
  })
}

test "and so do the find lines of ask" with scenarios {
  with_tool(() => {
    write_file("dunnish", dunnish)
    questions = [
      "find tvaundduz\nfind 14\nat 622266074524234\nfind tvagros bakar\nfind nöþ",
      "find fiorundniuduz himmel gros seksundtegunduz hav ottagros ottaundfiorduz storm ottagros "
        + "elfundduz mang ottagros þriundfimduz\n",
    ]

    answers = [
      "622266074524234\n622266074524234\n622266074524234\t14\ttvaundduz",
      "640650691601973\n379863788336326\n126162300204395\n",
    ]

    expect run_command("dunnish ask", input: questions.join("\n")) == printed(answers.join("\n"))
    input = "find eight\nfind sixty-five\nfind zero\nfind 2*10\nparse sixty-five\n"
    expect run_command("english ask --below 100", input: input) == printed("1\n67\n100\n89\n65\n")
  })
}

test "a name's position counts within a selection" with scenarios {
  with_tool(() => {
    name = "forty-four trillion thirty-two billion thirty thousand thirty-two"
    expect run_command("english find '{name}' --without e") == printed("1000000\n")
    expect run_command("english find seven {each("--without e", "--with k")}")
      == failed(1, `"seven" isn't selected`)
  })
}

test "text that's neither a number nor a name on the shelf has no position" with scenarios {
  with_tool(() => {
    for text in ["umpteen", "Fifteen", " fifteen", "fifteen ", "", "-1", "10^16", "15 "] {
      expect run_command("english find '{text}'") == failed(1, neither(text))
    }

    expect run_command("english find 'one hundred' --below 100 {each("", "--without e")}")
      == failed(1, neither("one hundred"))
    expect run_command("english find sixtyfive --length 9 --ignore ' -'")
      == failed(1, neither("sixtyfive"))

    result = run_command("english ask", input: "find eight \nfind \u{1b}\nfind eight\n")
    expect result.stdout.lines() == ["? {neither("eight ")}", "? {neither("\u{fffd}")}", "1"]
    expect result.exit_code == 1
  })
}

// The shelf below 12 is 0, 1, 10, 100, 1000, 1001, 101, 1010, 1011, 11, 110 and 111.
test "text that's both a number and a name is the number, if that's on the shelf" with scenarios {
  with_tool(() => {
    write_file("binary", "alphabet 0 1\nrule number\n0..1: 0 1\n2.. by 2: \{q}\{r}")
    expect run_command("binary find 10 --below 12") == printed("8\n")
    expect run_command("binary find 10 --below 10") == printed("3\n")
    expect run_command("binary find 1010 --below 12") == printed("8\n")
    expect run_command("binary find 1{"0".repeat(49)}") == printed("51\n")
    expect run_command("binary find 1100 --below 12")
      == failed(1, "the shelf holds the numbers from 0 to 11")

    // A selection doesn't change what the text means.
    expect run_command("binary find 10 --below 12 --length 2") == failed(1, "10 isn't selected")
    expect run_command("binary find 110 --below 12 --length 3") == printed("3\n")
    expect run_command("binary find 110 --below 12 --length 2") == failed(1, `"110" isn't selected`)
  })
}

fn warning(line_number: Int) -> Text {
  "librarian: warning: line {line_number} is never used, "
    + "because earlier ones in its rule cover its whole range\n"
}

test "check warns of an irregular word below the regular line" with scenarios {
  with_tool(() => {
    irregular = dunnish.lines().first_where(line => line.contains("bakar")) else panic("it's there")
    write_file(
      "moved",
      dunnish.replace("{irregular}\n", "").replace("\nrule dozens", "13: bakar\n\nrule dozens"),
    )
    result = run_command("moved check")
    expect result.stderr == warning(20) and result.exit_code == 0
    expect run_command("moved spell 13") == printed("enundduz\n")
  })
}

test "and of a line that several cover together, whatever --below is" with scenarios {
  with_tool(() => {
    write_file("hidden", "alphabet a b c d e\nrule n\n0..1: a b\n2..3: c d\n1..2: e ee\n")
    expect run_command("hidden check --below 1") == CommandResult {
      stdout: "Every number below 1 has a name of its own.\nstates  3 shared, 2 deterministic\n"
        + "first   a (0)\nlast    a (0)\n",
      stderr: warning(5),
    }
  })
}

test "there's no warning for a sample, from another command, or beside a refusal" with scenarios {
  with_tool(() => {
    for sample in samples {
      write_file("sample", sample)
      expect run_command("sample check").stderr == ""
    }

    write_file("hidden", tiny("0..1: a b; 1: c"))
    for command in ["spell 1", "parse b", "find 1", "at 1", "list", "count", "ask"] {
      expect run_command("hidden {command} --below 2").stderr == ""
    }

    expect run_command("hidden check")
      == failed(3, `hidden is refused: 2 has no name, because rule "top" has no line for 2`)
  })
}

type Small = Int where 0 <= it <= 7
type Few = Int where 1 <= it <= 4

// A line covers a few small numbers or has no end, and may have a template for each.
data Drawn { low: Small, extent: Extent }
type Extent = open | one_template(Few) | template_for_each(Few)

fn Drawn.covers(self, number: Int) -> Bool {
  match @extent {
    :open => @low <= number
    :one_template(size) | :template_for_each(size) => @low <= number < @low + size
  }
}

fn Drawn.written(self) -> Text {
  match @extent {
    :open => "{@low}..: a"
    :one_template(size) => "{@low}..<{@low + size}: a"
    :template_for_each(size) => "{@low}..<{@low + size}:{" a".repeat(size)}"
  }
}

test "check warns of exactly the lines that earlier ones hide completely" (rules: List<List<Drawn>>)
    with scenarios {
  // Only zero is on the shelf, and the first rule names it, so the grammar is sound.
  var source = "alphabet a\nrule top\n0: a\n", expected = ""
  for id, lines in rules {
    source += "\n# Earlier rules hide nothing here.\nrule r{id}\n"
    for i, line in lines {
      source += "{line.written()}\n"

      // Every number above these is covered as the last of them is.
      numbers = List.filled_by(12, number => number).filter(number => line.covers(number))
      if numbers.all(number => lines[..i].any(earlier => earlier.covers(number))) {
        expected += warning(source.count("\n"))
      }
    }
  }

  with_tool(() => {
    write_file("drawn", source)
    result = run_command("drawn check --below 1")
    expect result.stderr == expected and result.exit_code == 0
  })
}

fn no_letter(option: Str, character: Str) -> CommandResult {
  failed(2, "{option}: \"{character}\" isn't in the alphabet, except inside longer letters")
}

test "an option can't name a character that's only a part of longer letters" with scenarios {
  with_tool(() => {
    write_file("tlachi", tlachi)
    for option in ["--match", "--with", "--without", "--ignore"] {
      expect run_command("tlachi count {option} h") == no_letter(option, "h")
      expect run_command("tlachi spell 1 {option} 'ac|h'") == no_letter(option, "c")
      expect run_command("tlachi count {option} ch").exit_code == 0
    }

    expect run_command("tlachi list --match '*[az]'") == no_letter("--match", "z")
    expect run_command("tlachi list --match 'c?*' --ignore c") == no_letter("--match", "c")
  })
}

test "unless a join strands it in some name on the shelf" with scenarios {
  with_tool(() => {
    // 3 is "gngh", which is g, ng and h.
    rules = "rule n\n0..1: a g\n2.. by 2: \"\{q}n\{end r}\"\nrule end\n0..1: a gh"
    write_file("join", "alphabet n g ng gh a\n{rules}")
    expect run_command("join list --below 4 --with h") == printed("1\t3\tgngh\n")
    expect run_command("join count --below 4 --with h --length 1") == printed("0\n")
    expect run_command("join list --below 3 --with h") == no_letter("--with", "h")
  })
}

fn joining(template: Str) -> Text {
  "alphabet n g ng gh a\nrule n\n0..1: a g\n2.. by 2: {template}\n"
}

test "either end of a bracket makes a join, as a call does" with scenarios {
  with_tool(() => {
    by_call = joining(`"{q}n{end r}"`) + "rule end\n0..1: a gh"
    write_file(
      "join",
      each(by_call, joining(`{q}n[gh|a]`), joining(`{q}[n|na][gh]`), joining(`{q}[n|n][gh|a]`)),
    )
    expect run_command("join list --below 8") == printed(
      "1\t1\tg\n2\t2\tgna\n3\t4\tgnana\n4\t5\tgnangh\n5\t3\tgngh\n6\t6\tgnghna\n7\t7\tgnghngh\n8\t0\ta\n"
    )
    expect run_command("join list --below 8 --with h")
      == printed("1\t5\tgnangh\n2\t3\tgngh\n3\t6\tgnghna\n4\t7\tgnghngh\n")
  })
}

test "but a word that's written in one piece still can't strand a character" with scenarios {
  with_tool(() => {
    write_file("onepiece", joining(`{q}[ngh|na]`))
    expect run_command("onepiece list --below 8")
      == failed(3, `onepiece is refused: line 4: "ngh" has "h", which isn't in the alphabet`)
  })
}

test "and a letter can still reach across a bracket, even beside a join" with scenarios {
  with_tool(() => {
    rules = "alphabet a b ch th n ng gh\nrule n\n0..1: a b\n2.. by 2: \{q}[c|t]h"
    write_file("across", rules)
    expect run_command("across ask --below 4", input: "spell 2\nspell 3") == printed("bth\nbch\n")
    write_file("both", rules + "n[gh]")
    expect run_command("both ask --below 4", input: "spell 2\nspell 3") == printed("bthn\nbchngh\n")
  })
}

// As the limit rises, each stage of compiling, selecting and counting gets its turn to outgrow it.
test "whatever outgrows the state limit, the reason names the option that gets past it"
    with scenarios {
  with_tool(() => {
    write_file("grammar", each(tlachi, hard_to_determinize(6), tiny(`0..1: a b; 2.. by 2: {q}{r}`)))
    command =
      "grammar --below 2^20 {each("check", "at 1 --match '*a????'", "count --match '*a????'")}"
    var limit = 1
    loop {
      result = run_command("{command} --max-states {limit}")
      if result.exit_code == 0 { break }
      expect result.exit_code == 3 and result.stderr.contains("--max-states raises")
      limit += limit / 2 + 1
    }

    expect limit > 1
  })
}
