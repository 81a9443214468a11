// Short ways for tests to write stripes and cloths.
import ./cloth { Cloth }
import ./stripe { PlacedStripe, Stripe }

pub fn stripes(text: Str) -> List<Stripe> { text.words().map(word => stripe.parse(word)) }

pub fn placed(text: Str, step: Size, first_tie: Int = 0) -> PlacedStripe {
  PlacedStripe { stripe: stripe.parse(text), step, first_tie }
}

// A # is a raised thread.
pub fn line(text: Str) -> List<Bool> { text.bytes.map(cell => cell == '#') }

pub fn cloth_from(rows: [Str]) -> Cloth {
  threads = List.filled_by(rows[0].size, thread => rows.map(row => row[thread] == '#'))
  Cloth { threads, pick_count: rows.size }
}
