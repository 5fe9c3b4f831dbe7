// A slow, plain version of the language, which shares no code with the program. It lists every walk
// through a small tree, and asks of each whether a pattern matches it. Its trees are so inbred that
// most relatives are related in several ways.
import random { Rng }

pub data World { parents: List<List<Int>>, couples: List<(Int, Int)> }

// `moves[i]` is "parent", "child" or "spouse", and leads from `people[i]` to `people[i + 1]`.
pub data Walk { people: List<Int>, moves: List<Text> }

pub type Pattern =
  | stay
  | move(Text)
  | then(Pattern, Pattern)
  | either(Pattern, Pattern)
  | except(Pattern, Pattern)

pub const population = 7

const moves: List<Text> = ["parent", "child", "spouse"]

pub fn World.draw(edit rng: Rng) -> World {
  var world = World { parents: [], couples: [] }
  for person in 0..population {
    earlier = List.filled_by(person, i => Int(i))
    world.parents.push(rng.sample(earlier, min(person, if rng.chance(0.8) { 2 } else { 1 })))
    if person > 0 and rng.chance(0.4) { world.couples.push((person, rng.below(person))) }
  }

  world
}

pub fn Pattern.draw(edit rng: Rng, depth: Int) -> Pattern {
  if depth == 0 {
    return match rng.below(8) {
      0 => :stay
      1..=4 => :then(:move("parent"), :move("child"))
      else => :move(moves[rng.below(3)])
    }
  }

  left = Pattern.draw(edit rng, depth - 1)
  right = Pattern.draw(edit rng, rng.below(depth))
  match rng.below(4) {
    0 => :either(left, right)
    1 => :except(left, right)
    else => :then(left, right)
  }
}

pub fn World.tree_file(self) -> Text {
  var text = ""
  for person, parents in @parents {
    text += "P{person}:"
    if parents.size > 0 { text += " child of {parents.map(up => "P{up}").join(" and ")}" }
    for (first, second) in @couples {
      if first == person { text += ", married to P{second}" }
    }

    text += "\n"
  }

  text
}

pub fn Pattern.written(self) -> Text {
  match self {
    :stay => "self"
    :move(move) => move
    :then(left, right) => "({left.written()}.{right.written()})"
    :either(left, right) => "({left.written()} or {right.written()})"
    :except(left, right) => "({left.written()} except {right.written()})"
  }
}

// Returns the walks from `start` that match the pattern, and meet nobody twice.
pub fn World.matching_walks(self, pattern: Pattern, start: Int) -> List<Walk> {
  var walks: List<Walk> = [Walk { people: [start], moves: [] }], done = 0
  while done < walks.size {
    walk = copy walks[done]
    done += 1
    if walk.moves.size == pattern.longest() { continue }
    for next in 0..population {
      for move in moves {
        if not walk.people.has(next) and @can_move(walk.end(), move, next) {
          walks.push(Walk { people: walk.people + [next], moves: walk.moves + [move] })
        }
      }
    }
  }

  walks.filter(walk => @matches(pattern, walk))
}

pub fn Walk.end(self) -> Int { @people[@moves.size] }

fn Walk.part(self, from: Int, to: Int) -> Walk {
  Walk { people: copy @people[from..to + 1], moves: copy @moves[from..to] }
}

fn Pattern.longest(self) -> Int {
  match self {
    :stay => 0
    :move(_) => 1
    :then(left, right) => left.longest() + right.longest()
    :either(left, right) => max(left.longest(), right.longest())
    :except(left, _) => left.longest()
  }
}

fn World.can_move(self, from: Int, move: Str, to: Int) -> Bool {
  match move {
    "parent" => @parents[from].has(to)
    "child" => @parents[to].has(from)
    else => @couples.has((from, to)) or @couples.has((to, from))
  }
}

fn World.matches(self, pattern: Pattern, walk: Walk) -> Bool {
  length = walk.moves.size
  match pattern {
    :stay => length == 0
    :move(move) => length == 1 and walk.moves[0] == move
    :then(left, right) => List.filled_by(length + 1, i => Int(i)).any(cut =>
      @matches(left, walk.part(0, cut)) and @matches(right, walk.part(cut, length)))
    :either(left, right) => @matches(left, walk) or @matches(right, walk)
    :except(left, right) => @matches(left, walk)
      and not @matching_walks(right, walk.people[0]).any(other => other.end() == walk.end())
  }
}
