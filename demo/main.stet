// Divides a town among 16 couriers, so that each gets as many shops (red) and as many homes (blue)
// as any other, and prints the map as an SVG picture.

import halves { Point, Region }
import markup
import random { Rng }

const couriers = 16

const town_limits = [
  Point { x: 20, y: 200 },
  Point { x: 260, y: 20 },
  Point { x: 760, y: 40 },
  Point { x: 980, y: 330 },
  Point { x: 820, y: 680 },
  Point { x: 180, y: 660 },
]

// Returns points that cluster around a center, within the town.
fn scatter(count: Size, center: Point, spread: Int, town: Region, edit rng: Rng) -> List<Point> {
  var points = List<Point>()
  while points.size < count {
    point = Point { x: near(center.x, spread, edit rng), y: near(center.y, spread, edit rng) }
    if town.contains(point) { points.push(point) }
  }

  points
}

fn near(center: Int, spread: Int, edit rng: Rng) -> Int {
  center + rng.below(spread) - rng.below(spread)
}

fn draw_outline(region: Region, number: Int) -> Html {
  corners = region.corners().map(corner => "{corner.x.to_float()},{corner.y.to_float()}")
  """
    <polygon points="{corners.join(" ")}" fill="hsl({number * 137 % 360} 45% 91%)" stroke="#445">
    <title>Courier {number}: {region.red.size} shops, {region.blue.size} homes</title></polygon>
    """
}

fn draw_dot(point: Point, color: Str) -> Html {
  "<circle cx='{point.x}' cy='{point.y}' r='4' fill='{color}'/>"
}

fn main() {
  var rng = random.new(7)
  empty_town = Region.new([], [], town_limits)
  shops = scatter(96, Point { x: 500, y: 350 }, 330, empty_town, edit rng)
  homes = scatter(320, Point { x: 510, y: 350 }, 900, empty_town, edit rng)

  tree = Region.new(shops, homes, town_limits).divide(couriers)

  var shapes = List<Html>()
  for index, region in tree.regions() { shapes.push(draw_outline(region, index + 1)) }
  for shop in shops { shapes.push(draw_dot(shop, "#d33")) }
  for home in homes { shapes.push(draw_dot(home, "#26c")) }
  picture: Html = "<svg xmlns='http://www.w3.org/2000/svg' viewBox='0 0 1000 700'>{shapes}</svg>"
  Console.print(picture.text())
}
