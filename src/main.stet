// The command itself. No other module uses a port.
import cli
import io
import system
import ./report
import ./stripe { Stripe }

// Finds the steps that scatter a satin's binding points, and fits stripes together on one loom.
data Options {
  // satin:REPEAT:THREADS, or the same with sateen or twill, or plain:THREADS
  stripes: Operands,
}

Options is cli.Cli { stripes as "STRIPE" }

type Operands = List<Text> where it.size > 0
type BadStripe { number: Int, mistake: stripe.Mistake }

const bad_usage: u8 = 2

fn parse_stripes(operands: [Text]) -> List<Stripe> {
  var stripes = List<Stripe>()
  for at, operand in operands {
    parsed = stripe.parse(operand) catch mistake { fail BadStripe { number: at + 1, mistake } }
    stripes.push(parsed)
  }

  stripes
}

fn report_error(exit_code: u8, message: Str) -> u8 {
  io.report(exit_code, "satin: {system.unquoted_line(message)}")
}

fn main() -> u8 {
  options = cli.read<Options>("satin") catch e { return cli.report(e) }
  stripes = parse_stripes(options.stripes) catch e {
    return report_error(bad_usage, "stripe {e.number}: {e.mistake.message}")
  }

  Console.print(report.rankings(stripes).trim_end())
  0
}
