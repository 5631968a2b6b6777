// The `check` command, and its warnings of hidden lines.
import server/scenarios { CommandResult, run_command, write_file }
import ./helpers { dunnish, samples, tiny }
import ./main_helpers { failed, printed, with_tool }

test "check describes a sound grammar" with scenarios {
  with_tool(() => {
    write_file("pair", tiny("0..1: ba ab"))
    expect run_command("pair check --below 2").stdout.lines() == [
      "Every number below 2 has a name of its own.",
      "states  7 shared, 4 deterministic",
      "first   ab (1)",
      "last    ba (0)",
    ]
  })
}

fn warning(line_number: Int) -> Text {
  "librarian: warning: line {line_number} is never used, "
    + "because earlier ones in its rule cover its whole range\n"
}

test "check warns of an irregular word below the regular line" with scenarios {
  with_tool(() => {
    irregular = dunnish.lines().first_where(line => line.contains("bakar")) else panic("it's there")
    write_file(
      "moved",
      dunnish.replace("{irregular}\n", "").replace("\nrule dozens", "13: bakar\n\nrule dozens"),
    )
    result = run_command("moved check")
    expect result.stderr == warning(20) and result.exit_code == 0
    expect run_command("moved spell 13") == printed("enundduz\n")
  })
}

test "and of a line that several cover together, whatever --below is" with scenarios {
  with_tool(() => {
    write_file("hidden", "alphabet a b c d e\nrule n\n0..1: a b\n2..3: c d\n1..2: e ee\n")
    expect run_command("hidden check --below 1") == CommandResult {
      stdout: "Every number below 1 has a name of its own.\nstates  3 shared, 2 deterministic\n"
        + "first   a (0)\nlast    a (0)\n",
      stderr: warning(5),
    }
  })
}

test "there's no warning for a sample, from another command, or beside a refusal" with scenarios {
  with_tool(() => {
    for sample in samples {
      write_file("sample", sample)
      expect run_command("sample check").stderr == ""
    }

    write_file("hidden", tiny("0..1: a b; 1: c"))
    for command in ["spell 1", "parse b", "find 1", "at 1", "list", "count", "ask"] {
      expect run_command("hidden {command} --below 2").stderr == ""
    }

    expect run_command("hidden check")
      == failed(3, `hidden is refused: 2 has no name, because rule "top" has no line for 2`)
  })
}

type Small = Int where 0 <= it <= 7
type Few = Int where 1 <= it <= 4

// A line covers a few small numbers or has no end, and may have a template for each.
data Drawn { low: Small, extent: Extent }
type Extent = open | one_template(Few) | template_for_each(Few)

fn Drawn.covers(self, number: Int) -> Bool {
  match @extent {
    :open => @low <= number
    :one_template(size) | :template_for_each(size) => @low <= number < @low + size
  }
}

fn Drawn.written(self) -> Text {
  match @extent {
    :open => "{@low}..: a"
    :one_template(size) => "{@low}..<{@low + size}: a"
    :template_for_each(size) => "{@low}..<{@low + size}:{" a".repeat(size)}"
  }
}

test "check warns of exactly the lines that earlier ones hide completely" (rules: List<List<Drawn>>)
    with scenarios {
  // Only zero is on the shelf, and the first rule names it, so the grammar is sound.
  var source = "alphabet a\nrule top\n0: a\n", expected = ""
  for id, lines in rules {
    source += "\n# Earlier rules hide nothing here.\nrule r{id}\n"
    for i, line in lines {
      source += "{line.written()}\n"

      // Every number above these is covered as the last of them is.
      numbers = List.filled_by(12, number => number).filter(number => line.covers(number))
      if numbers.all(number => lines[..i].any(earlier => earlier.covers(number))) {
        expected += warning(source.count("\n"))
      }
    }
  }

  with_tool(() => {
    write_file("drawn", source)
    result = run_command("drawn check --below 1")
    expect result.stderr == expected and result.exit_code == 0
  })
}
