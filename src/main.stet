// The command itself. No other module uses a port.
import cli
import io
import system
import ./cloth { TooLarge }
import ./design { Design, Limits, Rejection }
import ./report
import ./stripe { Stripe }

// Finds the steps that scatter a satin's binding points, and fits stripes together on one loom.
data Options {
  // how many shafts the loom has
  shafts: Positive,
  // the most yarns that a loose span may pass over or under
  max_span: Positive,
  // print each pick's raised shafts, for a table or dobby loom
  lift_plan: Bool,
  // how many treadles a floor loom has, to print its tie-up and treadling
  treadles: Positive?,
  // satin:REPEAT:THREADS, or the same with sateen or twill, or plain:THREADS
  stripes: Operands,
} where not lift_plan or treadles is none, "give --lift-plan or --treadles, but not both"

Options is cli.Cli { stripes as "STRIPE" }

type Positive = Int where it >= 1, "has to be at least 1"
type Operands = List<Text> where it.size > 0
type BadStripe { number: Int, mistake: stripe.Mistake }

const rejected: u8 = 1
const bad_usage: u8 = 2

fn parse_stripes(operands: [Text]) -> List<Stripe> {
  claim if succeeds {
    result.size == operands.size
      and every at, operand in operands { result[at] == stripe.parse(operand) }
  }

  var stripes = List<Stripe>()
  for at, operand in operands {
    parsed = stripe.parse(operand) catch mistake { fail BadStripe { number: at + 1, mistake } }
    stripes.push(parsed)
  }

  stripes
}

fn report_error(exit_code: u8, message: Str) -> u8 {
  io.report(exit_code, "satin: {system.unquoted_line(message)}")
}

fn main() -> u8 {
  options = cli.read<Options>("satin") catch e { return cli.report(e) }
  stripes = parse_stripes(options.stripes) catch e {
    return report_error(bad_usage, "stripe {e.number}: {e.mistake.message}")
  }

  limits = Limits { shafts: options.shafts, max_span: options.max_span, treadles: options.treadles }
  design = Design.solve(stripes, limits) catch e {
    return match e {
      Rejection(why) => report_error(rejected, "rejected: {report.reason(why, limits)}")
      TooLarge(_) => report_error(bad_usage, "the cloth's grid is too large to hold in memory")
    }
  }

  Console.print(report.draft(design, with_lift_plan: options.lift_plan))
  0
}
