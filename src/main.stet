// The command itself. No other module uses a port.
import cli
import io
import system
import ./cloth { TooLarge }
import ./design { Design, Limits, Rejection, Undecided }
import ./report
import ./stripe { Stripe }
import ./threading
import ./wif

// Finds the steps that scatter a satin's binding points, and fits stripes together on one loom.
data Options {
  // how many shafts the loom has
  shafts: Positive,
  // the most yarns that a loose span may pass over or under
  max_span: Positive,
  // how many heddles each shaft has, to start a fresh shaft when one is full
  heddles: Positive?,
  // print each pick's raised shafts, for a table or dobby loom
  lift_plan: Bool,
  // how many treadles a floor loom has, to print its tie-up and treadling
  treadles: Positive?,
  // also write the draft to this file, in the weavers' exchange format
  wif: DraftFile?,
  // satin:REPEAT:THREADS, or the same with sateen or twill, or plain:THREADS
  stripes: Operands,
} where not lift_plan or treadles is none, "give --lift-plan or --treadles, but not both"

Options is cli.Cli { wif as "--wif FILE", stripes as "STRIPE" }

type Positive = Int where it >= 1, "has to be at least 1"
type Operands = List<Text> where it.size > 0
type BadStripe { number: Int, mistake: stripe.Mistake }

// If the name is forgotten, the next stripe ends up in its place.
type DraftFile = cli.File
  where not stripe.starts_with_weave(it.text()),
    "needs a file name, and this looks like a stripe; write ./NAME if you meant it"

const rejected: u8 = 1
const bad_usage: u8 = 2
const undecided: u8 = 3
const output_lost: u8 = 101

fn parse_stripes(operands: [Text]) -> List<Stripe> {
  claim if succeeds {
    result.size == operands.size
      and every at, operand in operands { result[at] == stripe.parse(operand) }
  }

  var stripes = List<Stripe>()
  for at, operand in operands {
    parsed = stripe.parse(operand) catch mistake { fail BadStripe { number: at + 1, mistake } }
    stripes.push(parsed)
  }

  stripes
}

fn report_error(exit_code: u8, message: Str) -> u8 {
  io.report(exit_code, "satin: {system.unquoted_line(message)}")
}

fn main() -> u8 {
  // A rejection, a mistake on the command line or an undecided design touches no file.
  claim before io.save_or_print(_, _) { Design.solve returned _ }
  claim if result == rejected or result == bad_usage or result == undecided {
    io.save_or_print never called
  }

  claim never uses files except [io.save_or_print]

  options = cli.read<Options>("satin") catch e { return cli.report(e) }
  stripes = parse_stripes(options.stripes) catch e {
    return report_error(bad_usage, "stripe {e.number}: {e.mistake.message}")
  }

  limits = Limits {
    shafts: options.shafts,
    max_span: options.max_span,
    treadles: options.treadles,
    heddles: options.heddles else threading.unlimited,
  }

  design = Design.solve(stripes, limits) catch e {
    return match e {
      Rejection(why) => report_error(rejected, "rejected: {report.rejection_text(why, limits)}")
      Undecided(why) => report_error(undecided, "undecided: {report.undecided_text(why, limits)}")
      TooLarge(_) => report_error(bad_usage, "the cloth's grid is too large to hold in memory")
    }
  }

  if options.wif is some(file) {
    text = wif.encode(design)
    io.save_or_print(file.path(), add => add(text)) catch e {
      return io.report(output_lost, "satin: can't write {e}")
    }
  }

  // This comes first, so that a closed pipe can't lose it.
  if design.realignment is some(realignment) {
    io.print_error("satin: {report.realignment_text(realignment)}")
  }

  Console.print(report.draft_text(design, with_lift_plan: options.lift_plan))
  0
}
