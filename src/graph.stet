// Every placement of each stripe, and which of them can follow which within the span limit.
part of align

// A placement of the next stripe, by its number, and the longest span across the border into it.
pub data Link { to: u32, span: u32 }

// Its links are in the order of their numbers.
pub data Placement { placed: PlacedStripe, rank: Size, links: List<Link> }

// One layer for each stripe. A warp that repeats a few stripes needs only a few different ones.
pub data Graph { layers: List<Frozen<List<Placement>>> }

pub fn Graph.of(stripes: [Stripe], max_span: Int, edit budget: Budget) -> Graph {
  var layers = List<Frozen<List<Placement>>>()
  var known = Map<(Stripe, Stripe), Frozen<List<Placement>>>()
  for at, left in stripes {
    right = stripes[(at + 1) % stripes.size]
    layers.push(
      known.get_or_insert_by(
        (left, right),
        () => Frozen.of(layer_of(left, right, max_span, edit budget)),
      )
    )
  }

  Graph { layers }
}

fn layer_of(stripe: Stripe, next: Stripe, max_span: Int, edit budget: Budget) -> List<Placement> {
  pay_for_choices([stripe, next], edit budget)
  left = Choices.of(stripe)
  right = Choices.of(next)
  pay_for_joins(left, right, edit budget)
  border = allowed_joins(left, right, max_span)
  List.filled_by(left.candidates.size * stripe.repeat, number => {
    budget.spend(20, times: right.candidates.size * next.repeat)
    candidate = number / stripe.repeat
    links = links_along(border[candidate], number % stripe.repeat, right)
    Placement { placed: left.placed(number), rank: left.candidates[candidate].rank, links }
  })
}

fn links_along(joins: [Join], tie: Size, right: Choices) -> List<Link> {
  var routes = right.no_routes(), links = List<Link>()
  follow_joins(edit routes, 0, Cost {}, tie, joins, right)
  for to, reached in routes {
    if reached is some(route) {
      links.push(Link { to: u32(to), span: u32(route.cost.spans) })
    }
  }

  links
}

// The longest span across the border into a placement of the next stripe, if it keeps the limit.
pub fn Placement.span_into(self, to: Size) -> Int? {
  link = try @links.get(@links.partition_point(link => link.to < to))
  if link.to == to { link.span } else { none }
}
