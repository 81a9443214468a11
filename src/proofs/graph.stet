// Terms for proving that a graph leaves out no arrangement that keeps the span limit.
part of align

pub spec fn Placement.links_to(self, to: Int) -> Bool {
  any link in @links { link.to == to }
}

// Whether the ring is the one that has these numbers in the graph, each linked to the next.
pub spec fn Graph.has_path(self, ring: [PlacedStripe], numbers: [Int]) -> Bool {
  @layers.size == ring.size and numbers.size == ring.size and every at, number in numbers {
    0 <= number < @layers[at].value.size
      and @layers[at].value[number].placed == ring[at]
      and @layers[at].value[number].links_to(numbers[if at + 1 == ring.size { 0 } else { at + 1 }])
  }
}

pub spec fn Graph.has(self, ring: [PlacedStripe]) -> Bool {
  opaque
  any numbers: List<Int> { @has_path(ring, numbers) }
}

// Whether each layer has only placements of its own stripe, with steps that it may use.
pub spec fn Graph.is_for(self, stripes: [Stripe]) -> Bool {
  @layers.size == stripes.size and every at, stripe in stripes {
    every placement in @layers[at].value {
      placement.placed.stripe == stripe and stripe.allows(placement.placed.step)
    }
  }
}

spec fn is_layer(layer: [Placement], left: Choices, right: Choices, max_span: Int) -> Bool {
  opaque
  layer.size == left.count() and every from, placement in layer {
    placement.placed == left.placement(from) and every to in 0..right.count() {
      if border_span(left.placement(from), right.placement(to)) <= max_span {
        placement.links_to(to)
      }
    }
  }
}

spec fn are_layers(layers: [Frozen<List<Placement>>], choices: [Choices], max_span: Int) -> Bool {
  layers.size <= choices.size and every at, layer in layers {
    is_layer(
      layer.value,
      choices[at],
      choices[if at + 1 == choices.size { 0 } else { at + 1 }],
      max_span,
    )
  }
}

proof fn ring_has_path(graph: Graph, choices: [Choices], max_span: Int, ring: [PlacedStripe]) {
  require graph.layers.size == choices.size, are_layers(graph.layers, choices, max_span)
  require is_chosen_from(ring, choices), are_within(ring, max_span)
  claim graph.has(ring)

  numbers = range_list(0, ring.size).map(at => choices[at].number_of(ring[at]))
  prove graph.has_path(ring, numbers)
}
