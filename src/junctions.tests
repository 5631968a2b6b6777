import ./helpers { english, samples }
import ./library { compile }

fn graph_of(source: Str) -> Graph { Graph.of(compile(source), 100_000) else panic("it's small") }

// How many hubs the average name passes.
fn Graph.stops(self, worth: Int) -> F64 {
  is_hub = @choose_hubs(worth)
  var stops = 0.0
  for id, share in @traffic() {
    if is_hub[id] { stops += share }
  }

  stops
}

test "a name of over a hundred letters passes only a few hubs" {
  graph = graph_of(each(samples))
  expect graph.stops(20_000) < 13.0 and graph.stops(20_000) < graph.stops(0)
}

test "a graph that's too large isn't built" { expect Graph.of(compile(english), 100) is none }
