// What a draft shows, and why a design gets none.
import server/scenarios { CommandResult, run_command }
import ../main { rejection, with_tool }
import ./printed { checked_draft, rows }

test "a draft has the steps, the stripes, the cloth and the shafts" with scenarios {
  command = "--shafts 12 --max-span 5 satin:5:10 sateen:5:5"
  with_tool(() => {
    draft = checked_draft(command, "satin_and_sateen")
    expect draft.split_text("\n\n").filter_map(section => section.words().first())
      == ["Steps,", "Stripes", "Cloth,", "Shafts", "Uses"]
  })
}

test "a cloth with no satin has no steps to rank" with scenarios {
  with_tool(() => {
    expect run_command("--shafts 2 --max-span 1 plain:2").stdout.starts_with("Stripes\n")
  })
}

test "each satin repeat is ranked once" with scenarios {
  expected = """
    Steps, best scatter first
    repeat  rank  nearest ties  steps
        16     1          3.16  3 5 11 13
        16     2          2.83  7 9
         5     1          2.24  2 3

    """
  with_tool(() => {
    expect run_command(
      "--shafts 40 --max-span 20 satin:16:16 plain:2 sateen:16:16 satin:5:5"
    ).stdout.starts_with(expected)
  })
}

test "a step of the second rank is shown as one" with scenarios {
  command = "--shafts 11 --max-span 15 satin:11:11 twill:11:11"
  with_tool(() => {
    draft = checked_draft(command, "second_rank")
    expect rows(draft, "Stripes") == ["1-11 satin 11 2 2 pick 1", "12-22 twill 11 1 - pick 1"]
  })
}

test "a stripe's own fault is named before the shafts, and those before a border" with scenarios {
  with_tool(() => {
    expect run_command("--shafts 16 --max-span 9 plain:4 satin:6:12")
      == rejection("stripe 2: no step makes a satin with a repeat of 6; use 5, or 7 or more")
    expect run_command("--shafts 12 --max-span 6 satin:5:5 satin:8:8")
      == rejection("stripe 2 has loose spans of 7, and the limit is 6")
    expect run_command("--shafts 12 --max-span 7 satin:5:5 satin:8:8")
      == rejection("these stripes need 13 shafts, and the loom has 12")
  })
}

test "a rejected design prints only its reason, and exits with 1" with scenarios {
  with_tool(() => {
    expect run_command("--shafts 8 --max-span 7 satin:6:6")
      == rejection("stripe 1: no step makes a satin with a repeat of 6; use 5, or 7 or more")
    expect run_command("--shafts 8 --max-span 8 satin:8:8 plain:2")
      == rejection("these stripes need 10 shafts, and the loom has 8")
    expect run_command("--shafts 10 --max-span 6 plain:2 satin:8:8")
      == rejection("stripe 2 has loose spans of 7, and the limit is 6")
    expect run_command("--shafts 16 --max-span 7 satin:5:5 satin:8:8") == rejection(
      "at best, a loose span of 11 runs from stripe 1 into stripe 2, and the limit is 7"
    )
    expect run_command("--shafts 2 --max-span 1 plain:3") == rejection(
      "at best, a loose span of 2 runs from stripe 1 across the repeat's edge "
        + "into stripe 1, and the limit is 1"
    )
    expect run_command("--shafts 16 --max-span 10 satin:5:5 plain:2 satin:8:8") == rejection(
      "at best, a loose span of 11 runs from stripe 3 across the repeat's edge "
        + "into stripe 1, and the limit is 10"
    )
    expect run_command("--shafts 2 --max-span 1 plain:2 plain:3")
      == rejection("at best, a loose span of 2 runs across one of the borders, and the limit is 1")
  })
}
