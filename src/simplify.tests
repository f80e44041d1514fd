import random
import ./helpers { routes_of }
import ./plain

// Small steps make many ties. Large ones make estimates that are too close to tell apart.
fn random_walk(edit rng: random.Rng) -> plain.Route {
  (reach, drift) = ([1, 2, 3, 40, 200, 9000][rng.below(6)], rng.below(4))
  var route: plain.Route = [(8000, 8000)]
  for _ in 0..rng.between(2, [4, 20, 200, 600][rng.below(4)]) {
    (x, y) = route[route.size - 1]
    (next_x, next_y) = (x + rng.between(-reach, reach) + drift, y + rng.between(-reach, reach))
    route.push((next_x.clamp(0, 16_383), next_y.clamp(0, 16_383)))
  }

  if rng.chance(0.3) { route.push(route[0]) }
  route
}

fn simplified(routes: [plain.Route], edit simplifier: Simplifier) -> List<plain.Route> {
  var points = List<Spot>(), stretches = List<Stretch>(), out = Paths.new()
  for route in routes {
    stretches.push(Stretch { first: u32(points.size), last: u32(points.size + route.size - 1) })
    for (x, y) in route { points.push(path.spot(x, y)) }
  }

  points.grow_by(padding, path.spot(0, 0))
  simplifier.choose(points, stretches)
  for stretch in stretches { simplifier.add_path(points, stretch, edit out) }
  routes_of(out)
}

test "each point around a line is judged as the plain version judges it" {
  route: plain.Route = [(10, 10), (each(10..20), each(10..20)), (16, 18)]
  var simplifier = Simplifier.new()
  expect simplified([route], edit simplifier) == [plain.simplified(route)]
}

test "any paths are simplified as the plain version does it" (seed: u32) {
  var rng = random.new(seed), simplifier = Simplifier.new()
  for _ in 0..3 {
    routes = List.filled_by(rng.below(8), _ => random_walk(edit rng))
    expect simplified(routes, edit simplifier) == routes.map(route => plain.simplified(route))
  }
}
