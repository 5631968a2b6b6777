// Letters that reach across the join of two words, and the characters that they strand.
import server/scenarios { run_command, write_file }
import ./helpers { tlachi }
import ./main_helpers { failed, printed, with_tool }

test "a letter that a join makes has its own place on the shelf" with scenarios {
  with_tool(() => {
    // "yet" and "lal" run together into the letter tl.
    write_file("tlachi", tlachi)
    expect run_command("tlachi at 353748146552001")
      == printed("353748146552001\t512000480019\tsemsitlal yetlal kaxpoa\n")
  })
}

fn joining(template: Str) -> Text {
  "alphabet n g ng gh a\nrule n\n0..1: a g\n2.. by 2: {template}\n"
}

test "either end of a bracket makes a join, as a call does" with scenarios {
  with_tool(() => {
    by_call = joining(`"{q}n{end r}"`) + "rule end\n0..1: a gh"
    write_file(
      "join",
      each(by_call, joining(`{q}n[gh|a]`), joining(`{q}[n|na][gh]`), joining(`{q}[n|n][gh|a]`)),
    )
    expect run_command("join list --below 8") == printed(
      "1\t1\tg\n2\t2\tgna\n3\t4\tgnana\n4\t5\tgnangh\n5\t3\tgngh\n6\t6\tgnghna\n7\t7\tgnghngh\n8\t0\ta\n"
    )
    expect run_command("join list --below 8 --with h")
      == printed("1\t5\tgnangh\n2\t3\tgngh\n3\t6\tgnghna\n4\t7\tgnghngh\n")
  })
}

test "but a word that's written in one piece still can't strand a character" with scenarios {
  with_tool(() => {
    write_file("onepiece", joining(`{q}[ngh|na]`))
    expect run_command("onepiece list --below 8")
      == failed(3, `onepiece is refused: line 4: "ngh" has "h", which isn't in the alphabet`)
  })
}

test "and a letter can still reach across a bracket, even beside a join" with scenarios {
  with_tool(() => {
    rules = "alphabet a b ch th n ng gh\nrule n\n0..1: a b\n2.. by 2: \{q}[c|t]h"
    write_file("across", rules)
    expect run_command("across ask --below 4", input: "spell 2\nspell 3") == printed("bth\nbch\n")
    write_file("both", rules + "n[gh]")
    expect run_command("both ask --below 4", input: "spell 2\nspell 3") == printed("bthn\nbchngh\n")
  })
}
