// Words the results for the designer.
import unicode
import ./steps
import ./stripe { Stripe }

// Ranks the steps of each satin repeat, once however many stripes have it.
pub fn rankings(stripes: [Stripe]) -> Text {
  repeats = Set.of(stripes.filter(stripe => stripe.kind.is_scattered).map(stripe => stripe.repeat))
  var rows: List<List<Text>> = [["repeat", "rank", "nearest ties", "steps"]]
  for repeat in repeats {
    for at, rank in steps.ranks(repeat) {
      rows.push([
        "{repeat}",
        "{at + 1}",
        F64(rank.scatter).sqrt().to_fixed(2),
        rank.steps.map(step => "{step}").join(" "),
      ])
    }
  }

  "Steps, best scatter first\n" + unicode.format_table(rows, [:right, :right, :right])
}
