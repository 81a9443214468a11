// Fresh shafts, and drafts that are realigned to need fewer of them.
import server/scenarios { read_file, run_command }
import ../main { rejection, with_tool }
import ./printed { checked_draft, first_ties, rows, steps }

test "a full shaft's next thread starts a fresh one" with scenarios {
  command = "--shafts 8 --max-span 1 --heddles 2 plain:10"
  with_tool(() => {
    draft = checked_draft(command, "full_shafts")
    expect rows(draft, "Shafts") == ["1 3", "2 4", "5 7", "6 8", "9", "10"]
  })
}

test "a shaft may use every heddle" with scenarios {
  command = "--shafts 12 --max-span 5 --heddles 2 satin:5:10 sateen:5:5"
  with_tool(() => {
    draft = checked_draft(command, "satin_and_sateen")
    expect rows(draft, "Shafts")[0] == "1 6"
  })
}

test "a shaft fills across the stripes, and the lift plan has the fresh ones" with scenarios {
  command = "--shafts 12 --max-span 5 --heddles 3 --lift-plan plain:4 satin:5:10 plain:4"
  with_tool(() => {
    draft = checked_draft(command, "filled_across_stripes")
    expect rows(draft, "Shafts")[..2] == ["1 3 15", "2 4 16"]
    expect rows(draft, "Lift plan")[..2] == ["2 4 5 6 7 9", "1 3 4 5 7 8"]
  })
}

test "a fresh shaft is tied to its stripe's foot, on the screen and in the file" with scenarios {
  command = "--shafts 16 --max-span 6 --heddles 2 --treadles 9 --wif floor.wif satin:5:12 plain:6"
  with_tool(() => {
    draft = checked_draft(command, "fresh_shafts_tied_up")
    expect rows(draft, "Tie-up")[4..] == ["left 1 2 4 5 6 7", "right 9 11", "right 8 10"]
    saved = read_file("floor.wif") else panic("the draft wasn't saved")
    expect saved.contains("Shafts=11\nTreadles=7\n")
    expect saved.contains("10=5\n11=6\n12=7\n13=8\n14=9\n15=8\n16=9\n17=10\n18=11\n[TIEUP]\n")
    expect saved.contains("5=1,2,4,5,6,7\n6=9,11\n7=8,10\n[TREADLING]\n")
  })
}

test "with one heddle, each thread has its own shaft" with scenarios {
  command = "--shafts 8 --max-span 2 --heddles 1 --treadles 6 twill:3:6"
  with_tool(() => {
    draft = checked_draft(command, "one_heddle")
    expect rows(draft, "Shafts") == ["1", "2", "3", "4", "5", "6"]
  })
}

test "a draft says so if the heddles gave it a worse step" with scenarios {
  command = "--shafts 14 --max-span 19 --heddles 3 sateen:13:22 sateen:13:16"
  with_tool(() => {
    draft = checked_draft(command, "realigned_step", realigned_from: 16)
    expect steps(draft) == ["5", "10"]
  })
}

test "a draft says so if the heddles only slid a stripe" with scenarios {
  command = "--shafts 5 --max-span 6 --heddles 3 satin:5:6 satin:5:6"
  with_tool(() => {
    draft = checked_draft(command, "realigned_slide", realigned_from: 6)
    expect steps(draft) == ["2", "2"] and first_ties(draft) == ["1", "3"]
  })
}

test "a realigned draft's tie-up starts at pick 1" with scenarios {
  command = "--shafts 7 --max-span 5 --heddles 3 --treadles 7 plain:3 satin:5:5 plain:3 satin:5:5"
  with_tool(() => {
    draft = checked_draft(command, "realigned_tie_up", realigned_from: 8)
    expect first_ties(draft) == ["1", "1", "2", "1"]
    expect rows(draft, "Tie-up")[0] == "left 2"
  })
}

test "a realigned draft's lift plan starts at pick 1" with scenarios {
  command = "--shafts 6 --max-span 4 --heddles 3 --lift-plan twill:4:6 plain:3 twill:4:6 plain:3"
  with_tool(() => {
    draft = checked_draft(command, "realigned_lift_plan", realigned_from: 7)
    expect first_ties(draft) == ["1", "1", "3", "2"]
    expect rows(draft, "Lift plan")[0] == "2 3 4 6"
  })
}

test "a realigned draft that's saved starts at pick 1" with scenarios {
  command = "--shafts 8 --max-span 5 --heddles 3 --treadles 8 --wif cloth.wif "
    + "twill:3:4 sateen:5:5 twill:3:4 sateen:5:5"
  with_tool(() => {
    draft = checked_draft(command, "realigned_and_saved", realigned_from: 9)
    expect first_ties(draft) == ["1", "1", "2", "1"]
  })
}

test "a realigned draft with leftovers in every stripe starts at pick 1" with scenarios {
  command = "--shafts 7 --max-span 5 --heddles 3 satin:5:6 plain:3 satin:5:6 plain:3"
  with_tool(() => {
    draft = checked_draft(command, "realigned_leftovers", realigned_from: 9)
    expect first_ties(draft) == ["1", "2", "5", "1"]
  })
}

test "a rejection for shafts counts the fresh ones" with scenarios {
  with_tool(() => {
    expect run_command("--shafts 5 --max-span 1 --heddles 2 plain:10")
      == rejection("these stripes need 6 shafts, and the loom has 5")
    expect run_command("--shafts 2 --max-span 1 --heddles 2 plain:3 plain:3")
      == rejection("within the span limit, these stripes need 4 shafts, and the loom has 2")
    expect run_command("--shafts 2 --max-span 1 --heddles 4 plain:3 plain:3 plain:3")
      == rejection("these stripes need 3 shafts or more, and the loom has 2")
    expect run_command("--shafts 3 --max-span 1 --heddles 2 plain:3 plain:3")
      == rejection("within the span limit, these stripes need 4 shafts, and the loom has 3")
  })
}
