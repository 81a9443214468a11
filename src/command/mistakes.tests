// Mistakes on the command line.
import server/scenarios { CommandResult, read_file, run_command }
import ../main { with_tool }
import ../stripe

test "a mistake on the command line exits with 2" with scenarios {
  with_tool(() => {
    expect run_command("--shafts 10 --max-span 8 plain:2 satin:8:7") == CommandResult {
      exit_code: 2,
      stderr: "satin: stripe 2: a stripe needs at least as many threads as its repeat\n",
    }

    expect run_command("--shafts 2 --max-span 1 plain:9223372036854775807") == CommandResult {
      exit_code: 2,
      stderr: "satin: the cloth's grid is too large to hold in memory\n",
    }

    expect run_command("").exit_code == 2
    expect run_command("--shafts 2 --max-span 1").exit_code == 2
    expect run_command("--shafts 0 --max-span 1 plain:2").exit_code == 2
    expect run_command("--shafts 2 --max-span 0 plain:2").exit_code == 2
    expect run_command("--shafts 2 --max-span 1 --treadles 0 plain:2").exit_code == 2

    both = run_command("--shafts 2 --max-span 1 --treadles 2 --lift-plan plain:2")
    expect both.exit_code == 2 and both.stdout == "" and both.stderr.contains("not both")
  })
}

test "a grid just over 2^48 cells is refused before any other fault" with scenarios {
  with_tool(() => {
    expect run_command("--shafts 1 --max-span 1 plain:140737488355329") == CommandResult {
      exit_code: 2,
      stderr: "satin: the cloth's grid is too large to hold in memory\n",
    }
  })
}

test "the heddles have to be a whole number, and at least 1" with scenarios {
  with_tool(() => {
    outcome = run_command("--shafts 8 --max-span 4 --heddles {each(0, -1)} satin:5:10")
    expect outcome.exit_code == 2 and outcome.stdout == "" and outcome.stderr.contains("at least 1")
    expect run_command("--shafts 8 --max-span 4 --heddles 2.5 satin:5:10").exit_code == 2
  })
}

test "a stripe isn't taken for a forgotten file name" with scenarios {
  (name, command) = each(
    ("plain:4", "--shafts 8 --max-span 4 satin:5:5 --wif plain:4"),
    ("satin:5:10", "--shafts 12 --max-span 5 --wif=satin:5:10 sateen:5:5"),
  )
  with_tool(() => {
    outcome = run_command(command)
    expect outcome.exit_code == 2 and outcome.stdout == "" and outcome.stderr.contains("./NAME")
    expect read_file(name) is none
  })
}

test "no option swallows a stripe of any weave, even a mistyped one" with scenarios {
  option = each("--shafts", "--max-span", "--heddles", "--treadles", "--wif")
  word = "{each(stripe.Kind.all).name}:{each("5:5", "4", "")}"
  limits = ["--shafts 99", "--max-span 99"].filter(limit => not limit.starts_with(option))
  command = "{limits.join(" ")} twill:3:3 {option}{each(" ", "=")}{word}"
  with_tool(() => {
    outcome = run_command(command)
    expect outcome.exit_code == 2 and outcome.stdout == "" and outcome.stderr.contains(option)
    expect read_file(word) is none
  })
}

test "the help says how to write a stripe" with scenarios {
  with_tool(() => {
    expect run_command("--help").stdout.contains("satin:REPEAT:THREADS")
  })
}
