import random
import ./family
import ./model { Pattern, World }
import ./terms { Terms }

test "finished or refused, no more routes are held than were paid for" (seed: u32) {
  var rng = random.new(seed)
  crowd = List.filled_by(60, i => "C{i}: child of P0 and P1\n").join("")
  people = family.parse(World.draw(edit rng).tree_file() + crowd)
  var terms = Terms()
  plain = Pattern.draw(edit rng, rng.between(0, 3))
  spanning = Pattern.draw_spanning(edit rng)
  root = terms.parse(each(plain, spanning).written())

  for from in [0, model.population] {
    limit = 10.pow(rng.between(1, 6))
    var routes = Routes(people.tree, terms.expressions), budget = Budget(limit)
    routes.explore(root, from, edit budget) catch e { expect e.message.contains("too many paths") }
    held = routes.explored.values()
      .sum(reach => 1 + reach.ends.size + reach.via.values().sum(middles => middles.size))
    stops =
      routes.courses.values().sum(course => course.before.values().sum(earlier => 1 + earlier.size))
    expect held + stops <= budget.spent <= limit
  }
}
