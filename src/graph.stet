// Every placement of each stripe, and which of them can follow which within the span limit.
//
// This is stage 2 of the map in fitting.stet.
part of align

// A placement of the next stripe, by its number, and the longest span across the border into it.
pub data Link { to: u32, span: u32 }

// Its links are in the order of their numbers.
pub data Placement { placed: PlacedStripe, rank: Size, links: List<Link> }

// One layer for each stripe. A warp that repeats a few stripes needs only a few different ones.
pub data Graph { layers: List<Frozen<List<Placement>>> }

pub fn Graph.of(stripes: [Stripe], max_span: Int, edit budget: Budget) -> Graph {
  claim if succeeds { result.is_for(stripes) }
  claim every ring: List<PlacedStripe> {
    if succeeds and fits(ring, stripes, max_span) { result.has(ring) }
  }

  pay_for_choices(stripes, edit budget)
  choices = stripes.map(stripe => Choices.of(stripe))
  var layers = List<Frozen<List<Placement>>>()
  var known = Map<(Choices, Choices), Frozen<List<Placement>>>()
  for at, left in choices {
    invariant layers.size == at and are_layers(layers, choices, max_span)
    invariant every pair, layer in known { is_layer(layer.value, pair.0, pair.1, max_span) }

    right = choices[(at + 1) % choices.size]
    layer = known.get((left, right)) else Frozen.of(layer_of(left, right, max_span, edit budget))
    known[(left, right)] = layer
    layers.push(layer)
  }

  graph = Graph { layers }
  prove every ring: List<PlacedStripe> {
    if fits(ring, stripes, max_span) { graph.has(ring) }
  } by {
    ring_has_path(graph, choices, max_span, ring)
  }

  graph
}

fn layer_of(left: Choices, right: Choices, max_span: Int, edit budget: Budget) -> List<Placement> {
  claim if succeeds { is_layer(result, left, right, max_span) }

  repeat = left.stripe.repeat
  pay_for_joins(left, right, edit budget)
  budget.spend(
    prices.link_placements * left.candidates.size * repeat,
    times: right.candidates.size * right.stripe.repeat,
  )
  border = allowed_joins(left, right, max_span)
  List.filled_by(left.candidates.size * repeat, number => Placement {
    placed: left.placed(number),
    rank: left.candidates[number / repeat].rank,
    links: links_along(border[number / repeat], number % repeat, right),
  })
}

fn links_along(joins: [Join], tie: Size, right: Choices) -> List<Link> {
  claim every to in 0..right.count() {
    if any_leads(joins, tie, right, to) {
      any link in result { link.to == to }
    }
  }

  var routes = right.no_routes(), links = List<Link>()
  follow_joins(edit routes, 0, Cost {}, tie, joins, right)
  for to, reached in routes {
    if reached is some(route) {
      links.push(Link { to: u32(to), span: u32(route.cost.spans) })
    }
  }

  links
}

// The longest span across the border into a placement of the next stripe, if it keeps the limit.
pub fn Placement.span_into(self, to: Size) -> Int? {
  link = try @links.get(@links.partition_point(link => link.to < to))
  if link.to == to { link.span } else { none }
}
