// The draft that --wif saves.
import server/scenarios { check_all_or_nothing, read_file, run_command, write_file }
import ../main { with_tool }

test "a WIF file has a lift plan if the loom has no treadles" with scenarios {
  expected = """
    [WIF]
    Version=1.1
    Date=April 20, 1997
    Developers=satin
    Source Program=satin
    [CONTENTS]
    WEAVING=true
    WARP=true
    WEFT=true
    THREADING=true
    LIFTPLAN=true
    [WEAVING]
    Shafts=10
    Treadles=10
    Rising Shed=true
    [WARP]
    Threads=15
    [WEFT]
    Threads=5
    [THREADING]
    1=1
    2=2
    3=3
    4=4
    5=5
    6=1
    7=2
    8=3
    9=4
    10=5
    11=6
    12=7
    13=8
    14=9
    15=10
    [LIFTPLAN]
    1=2,3,4,5,10
    2=1,2,3,5,7
    3=1,3,4,5,9
    4=1,2,3,4,6
    5=1,2,4,5,8

    """
  command = "--shafts 12 --max-span 5 satin:5:10 sateen:5:5" + each("", " --lift-plan")
  with_tool(() => {
    expect run_command("--wif dobby.wif {command}") == run_command(command)
    expect read_file("dobby.wif") == expected
  })
}

test "a floor loom's WIF file has its tie-up and treadling, and replaces a longer file"
    with scenarios {
  expected = """
    [WIF]
    Version=1.1
    Date=April 20, 1997
    Developers=satin
    Source Program=satin
    [CONTENTS]
    WEAVING=true
    WARP=true
    WEFT=true
    THREADING=true
    TIEUP=true
    TREADLING=true
    [WEAVING]
    Shafts=7
    Treadles=7
    Rising Shed=true
    [WARP]
    Threads=14
    [WEFT]
    Threads=10
    [THREADING]
    1=1
    2=2
    3=3
    4=4
    5=5
    6=1
    7=2
    8=3
    9=4
    10=5
    11=6
    12=7
    13=6
    14=7
    [TIEUP]
    1=2,3,4,5
    2=1,2,3,5
    3=1,3,4,5
    4=1,2,3,4
    5=1,2,4,5
    6=7
    7=6
    [TREADLING]
    1=1,6
    2=2,7
    3=3,6
    4=4,7
    5=5,6
    6=1,7
    7=2,6
    8=3,7
    9=4,6
    10=5,7

    """
  command = "--shafts 8 --max-span 5 --treadles 9 satin:5:10 plain:4"
  with_tool(() => {
    write_file("floor.wif", "an older draft\n".repeat(100))
    expect run_command("--wif floor.wif {command}") == run_command(command)
    expect read_file("floor.wif") == expected
  })
}

test "a rejection or a mistake leaves the file as it was, or absent" with scenarios {
  (exit_code, command) = each(
    (1, "--shafts 4 --max-span 4 satin:5:5"),
    (1, "--shafts 5 --max-span 4 --treadles 4 satin:5:5"),
    (1, "--shafts 2 --max-span 1 plain:3"),
    (1, "--shafts 5 --max-span 1 --heddles 2 plain:10"),
    (2, "--shafts 5 --max-span 4 --treadles 5 --lift-plan satin:5:5"),
    (2, "--shafts 5 --max-span 4 satin:5:4"),
    (2, "--shafts 2 --max-span 1 plain:9223372036854775807"),
  )
  with_tool(() => {
    expect run_command("--wif cloth.wif {command}").exit_code == exit_code
    expect read_file("cloth.wif") is none
    write_file("cloth.wif", "an older draft\n")
    expect run_command("--wif cloth.wif {command}").exit_code == exit_code
    expect read_file("cloth.wif") == "an older draft\n"
  })
}

test "a file may be named after a weave, if it can't be mistaken for a stripe" with scenarios {
  name = each("./plain:4", "plain", "satin.wif", "satins:5:5", "my-twill:4:4")
  command = "--shafts 8 --max-span 4 satin:5:5"
  with_tool(() => {
    expect run_command("{command} --wif {name}") == run_command(command)
    expect read_file(name.trim_prefix("./")) is not none
  })
}

test "a file that can't be written is named, and no draft is printed" with scenarios {
  with_tool(() => {
    write_file("taken", "a file, not a folder\n")
    path = each("taken/cloth.wif", "missing/cloth.wif")
    outcome = run_command("--shafts 8 --max-span 4 --wif {path} satin:5:10")
    expect outcome.exit_code == 101 and outcome.stdout == "" and outcome.stderr.contains(path)
  })
}

test "a crash or a failing disk leaves the old file or the new one" with scenarios {
  with_tool(() => {
    write_file("cloth.wif", "an older draft\n")
    check_all_or_nothing("--shafts 8 --max-span 4 --wif cloth.wif satin:5:10")
  })
}
