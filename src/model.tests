// A slow, plain version of the language, which shares no code with the program. It lists every walk
// through a tree that a pattern's moves could take, and asks of each whether the pattern matches
// it. Its trees are so inbred that most relatives are related in several ways.
import random { Rng }

// A sex of "" and a year of 0 are unknown.
pub data World {
  parents: List<List<Int>> = [],
  couples: List<(Int, Int)> = [],
  sexes: List<Text> = [],
  years: List<Int> = [],
}

// `moves[i]` is "parent", "child" or "spouse", and leads from `people[i]` to `people[i + 1]`.
pub data Walk { people: List<Int>, moves: List<Text> }

pub type Pattern =
  | stay
  | move(Text)
  | then(Pattern, Pattern)
  | either(Pattern, Pattern)
  | except(Pattern, Pattern)
  | only(Pattern, Text)
  | generation(Pattern, Int?, Int?)
  | repeat(Pattern, Int, Int?)  // only for worlds of `population` people

pub const population = 7

const moves: List<Text> = ["parent", "child", "spouse"]
const sexes: List<Text> = ["", "female", "male"]
pub const traits: List<Text> = ["female", "male", "same-sex", "opposite-sex", "older", "younger"]
pub const degrees: List<Text> = ["full", "half", "uncertain"]

pub fn World.draw(edit rng: Rng) -> World {
  var world = World {}
  for person in 0..population {
    earlier = List.filled_by(person, i => Int(i))
    world.parents.push(rng.sample(earlier, min(person, if rng.chance(0.8) { 2 } else { 1 })))
    world.sexes.push(sexes[rng.below(3)])
    world.years.push(rng.below(4))
    if person > 0 and rng.chance(0.4) { world.couples.push((person, rng.below(person))) }
  }

  world
}

const generations = 5
const generation_size = 8

// Draws a tree that's deep enough for third cousins. Each generation pairs off at random, so
// cousins marry, and some have children with several partners. A parent's line may come after their
// child's.
pub fn World.draw_generations(edit rng: Rng) -> World {
  size = generations * generation_size
  var world = World { parents: List.filled(size, List<Int>()) }
  world.sexes = List.filled_by(size, _ => sexes[rng.below(3)])
  world.years = List.filled_by(size, _ => rng.below(4))
  var people = List.filled_by(size, i => Int(i))
  rng.shuffle(edit people)

  for start in generation_size..size by generation_size {
    couples = List.filled_by(5, _ => rng.sample(people[start - generation_size..start], 2))
    for couple in couples { world.couples.push((couple[0], couple[1])) }
    for child in people[start..start + generation_size] {
      world.parents[child] = rng.sample(couples[rng.below(5)], if rng.chance(0.9) { 2 } else { 1 })
    }
  }

  world
}

pub fn World.everyone(self) -> List<Int> { List.filled_by(@parents.size, i => Int(i)) }

// Returns someone in the last generation.
pub fn World.draw_youngest(self, edit rng: Rng) -> Int {
  youngest = @everyone().filter(person => @ancestors(person, generations - 1).size > 0)
  youngest[rng.below(youngest.size)]
}

// Goes `up` generations to an ancestor and `down` again, so a second cousin is (3, 3).
pub fn Pattern.collateral(up: Int, down: Int) -> Pattern {
  if up > 1 {
    return :then(:move("parent"), Pattern.collateral(up - 1, down))
  }

  if down > 1 {
    return :then(Pattern.collateral(up, down - 1), :move("child"))
  }

  :then(:move("parent"), :move("child"))
}

// Draws a term that groups near relatives with far ones, as many cultures' terms do.
pub fn Pattern.draw_grouping(edit rng: Rng) -> Pattern {
  var parts: List<Pattern> = [
    :move("spouse"),
    Pattern.collateral(1, 1),
    Pattern.collateral(2, 2),
    Pattern.collateral(3, 3),
  ]

  rng.shuffle(edit parts)
  :either(:either(parts[0], parts[1]), parts[2])
}

pub fn Pattern.draw(edit rng: Rng, depth: Int) -> Pattern {
  if depth == 0 {
    return match rng.below(8) {
      0 => :stay
      1..=3 => :then(:move("parent"), :move("child"))
      4 => :then(Pattern.draw_around(edit rng, "parent"), Pattern.draw_around(edit rng, "child"))
      else => :move(moves[rng.below(3)])
    }
  }

  left = Pattern.draw(edit rng, depth - 1)
  if rng.chance(0.35) {
    is_about_degree = left.has_fork() and rng.chance(0.6)
    return :only(left, if is_about_degree { degrees[rng.below(3)] } else { traits[rng.below(6)] })
  }

  right = Pattern.draw(edit rng, rng.below(depth))
  match rng.below(4) {
    0 => :either(left, right)
    1 => :except(left, right)
    else => :then(left, right)
  }
}

pub fn Pattern.draw_generation(self, edit rng: Rng) -> Pattern {
  low = rng.between(-2, 2)
  match rng.below(4) {
    0 => :generation(self, low, none)
    1 => :generation(self, none, low)
    else => :generation(self, low, low + rng.below(3))
  }
}

// Draws something to repeat, which may be able to stay where it is, for some people or for all.
pub fn Pattern.draw_turn(edit rng: Rng) -> Pattern {
  plain = Pattern.draw(edit rng, rng.below(2))
  move: Pattern = :move(moves[rng.below(3)])
  match rng.below(6) {
    0 => :either(plain, :only(:stay, "male"))
    1 => :either(plain, move)
    2 => :only(:either(plain, move), "shortest")
    3 => move.draw_repeat(edit rng)
    else => plain
  }
}

pub fn Pattern.draw_repeat(self, edit rng: Rng) -> Pattern {
  low = rng.below(4)
  :repeat(self, low, if rng.chance(0.5) { none } else { low + rng.below(3) })
}

// Draws a repetition, alone or as a part of something longer.
pub fn Pattern.draw_spanning(edit rng: Rng) -> Pattern {
  repeat = Pattern.draw_turn(edit rng).draw_repeat(edit rng)
  other = Pattern.draw(edit rng, 0)
  match rng.below(8) {
    0 => :then(other, repeat)
    1 => :then(repeat, other)
    2 => :except(other, repeat)
    3 => :only(repeat, "shortest")
    4 => repeat.draw_generation(edit rng)
    5 if repeat.has_fork() => :only(repeat, degrees[rng.below(3)])
    else => repeat
  }
}

// Returns a roundabout way to make the move, so that not every fork is a plain parent.child.
fn Pattern.draw_around(edit rng: Rng, move: Str) -> Pattern {
  plain: Pattern = :move(move)
  other: Pattern = if rng.chance(0.5) { :stay } else { :move(moves[rng.below(3)]) }
  match rng.below(6) {
    0 => :only(plain, traits[rng.below(6)])
    1 => :either(other, plain)
    2 => :except(plain, other)
    3 => :then(plain, other)
    4 => :then(other, plain)
    else => plain
  }
}

// Returns each list of moves that the pattern spells, if its filters and exclusions let all
// through.
fn Pattern.routes(self) -> List<List<Text>> {
  match self {
    :stay => [[]]
    :move(move) => [[move]]
    :then(left, right) => left.routes().flat_map(first => right.routes().map(rest => first + rest))
    :either(left, right) => left.routes() + right.routes()
    :except(inner, _) | :only(inner, _) | :generation(inner, _, _) => inner.routes()
    :repeat(inner, low, high) => {
      var routes = Set<List<Text>>(), reached: List<List<Text>> = [[]]
      turns = inner.routes()
      for times in 0..=(high else (low + population)) {
        if times >= low { routes.extend(reached) }
        longer = reached.flat_map(first => turns.map(rest => first + rest))
        reached = Set.of(longer.filter(route => route.size < population)).keys()
      }

      routes.keys()
    }
  }
}

pub fn Pattern.has_fork(self) -> Bool {
  @routes().any(route => route.join(" ").contains("parent child"))
}

pub fn World.tree_file(self) -> Text {
  var text = ""
  for person, parents in @parents {
    text += "P{person}: {@sexes[person]}"
    if @years[person] != 0 { text += ", born {@years[person]}" }
    if parents.size > 0 {
      text += ", child of {parents.map(up => "P{up}").join(" and ")}"
    }

    for (first, second) in @couples {
      if first == person { text += ", married to P{second}" }
    }

    text += "\n"
  }

  text
}

pub fn Pattern.written(self) -> Text {
  match self {
    :stay => "self"
    :move(move) => move
    :then(left, right) => "({left.written()}.{right.written()})"
    :either(left, right) => "({left.written()} or {right.written()})"
    :except(left, right) => "({left.written()} except {right.written()})"
    :only(inner, word) => "{inner.written()}[{word}]"
    :generation(inner, low, high) => "{inner.written()}[generation {written_range(low, high)}]"
    :repeat(inner, low, high) => "{inner.written()}\{{written_range(low, high)}}"
  }
}

fn written_range(low: Int?, high: Int?) -> Text {
  ends = [low, high].map(end => end.map(number => "{number}") else "")
  if low == high { ends[0] } else { ends.join("..") }
}

// Returns the walks from `start` that match the pattern, and meet nobody twice.
pub fn World.matching_walks(self, pattern: Pattern, start: Int) -> List<Walk> {
  @possible_walks(pattern, start).filter(walk => @matches(pattern, walk))
}

fn World.possible_walks(self, pattern: Pattern, start: Int) -> List<Walk> {
  var walks: List<Walk> = [Walk { people: [start], moves: [] }], done = 0
  routes = pattern.routes()
  while done < walks.size {
    walk = copy walks[done]
    done += 1
    for move in moves {
      route = walk.moves + [move]
      if not routes.any(whole => whole.first_items(route.size) == route) { continue }
      for next in 0..@parents.size {
        if not walk.people.has(next) and @can_move(walk.end(), move, next) {
          walks.push(Walk { people: walk.people + [next], moves: route })
        }
      }
    }
  }

  walks
}

pub fn Walk.end(self) -> Int { @people[@moves.size] }

fn Walk.height(self) -> Int {
  @moves.sum(move => match move {
    "parent" => 1
    "child" => -1
    else => 0
  })
}

fn Walk.part(self, from: Int, to: Int) -> Walk {
  Walk { people: copy @people[from..to + 1], moves: copy @moves[from..to] }
}

// Returns the ancestors who are `up` generations above the person, by any line.
pub fn World.ancestors(self, person: Int, up: Int) -> List<Int> {
  if up == 0 {
    [person]
  } else {
    @ancestors(person, up - 1).flat_map(child => @parents[child])
  }
}

fn World.can_move(self, from: Int, move: Str, to: Int) -> Bool {
  match move {
    "parent" => @parents[from].has(to)
    "child" => @parents[to].has(from)
    else => @couples.has((from, to)) or @couples.has((to, from))
  }
}

fn World.matches(self, pattern: Pattern, walk: Walk) -> Bool {
  length = walk.moves.size
  match pattern {
    :stay => length == 0
    :move(move) => length == 1 and walk.moves[0] == move
    :then(left, right) => List
      .filled_by(length + 1, i => Int(i))
      .any(cut => @matches(left, walk.part(0, cut)) and @matches(right, walk.part(cut, length)))
    :either(left, right) => @matches(left, walk) or @matches(right, walk)
    :except(left, right) => @matches(left, walk)
      and not @matching_walks(right, walk.people[0]).any(other => other.end() == walk.end())
    :generation(inner, low, high) => {
      height = walk.height()
      (low else height) <= height <= (high else height) and @matches(inner, walk)
    }
    :repeat(inner, low, high) => {
      if high == 0 or (low == 0 and length == 0) { return length == 0 }
      later: Pattern = :repeat(inner, max(low - 1, 0), high.map(most => most - 1))

      // A turn that makes no move is only of use while more turns are owed.
      List.filled_by(length + 1, i => Int(i)).any(cut => {
        (cut > 0 or low > 0)
          and @matches(inner, walk.part(0, cut))
          and @matches(later, walk.part(cut, length))
      })
    }
    :only(inner, "shortest") => @matches(inner, walk)
      and not @walks_between(inner, walk.people[0], walk.end())
        .any(other => other.moves.size < length)
    :only(inner, word) => @matches(inner, walk)
      and @is_true_of(word, walk)
      and (traits.has(word)
        or @label(@walks_between(inner, walk.people[0], walk.end())).contains(word))
  }
}

fn World.walks_between(self, pattern: Pattern, start: Int, end: Int) -> List<Walk> {
  @possible_walks(pattern, start).filter(walk => walk.end() == end and @matches(pattern, walk))
}

fn World.is_true_of(self, word: Str, walk: Walk) -> Bool {
  (first, last) = (walk.people[0], walk.end())
  both_sexes = "{@sexes[first]} {@sexes[last]}"
  match word {
    "female" | "male" => @sexes[last] == word
    "same-sex" => both_sexes == "male male" or both_sexes == "female female"
    "opposite-sex" => both_sexes == "male female" or both_sexes == "female male"
    "older" => 0 < @years[last] < @years[first]
    "younger" => 0 < @years[first] < @years[last]
    else => @degree_of(walk) == word
  }
}

// Returns "full", "half", "uncertain" or "".
pub fn World.degree_of(self, walk: Walk) -> Text {
  seen = walk.forks().map(((first, second)) => @degree_of_siblings(first, second))
  for degree in ["half", "uncertain", "full"] {
    if seen.has(degree) { return degree }
  }

  ""
}

// Returns the two children at each place where the walk goes up to a parent and straight down.
fn Walk.forks(self) -> List<(Int, Int)> {
  var forks = List<(Int, Int)>()
  for i in 1..@moves.size {
    if @moves[i - 1] == "parent" and @moves[i] == "child" {
      forks.push((@people[i - 1], @people[i + 1]))
    }
  }

  forks
}

// Two children with both parents known have two parents between them if they're full siblings, and
// three if they're half.
fn World.degree_of_siblings(self, first: Int, second: Int) -> Text {
  listed = @parents[first] + @parents[second]
  if listed.size < 4 { "uncertain" } else if Set.of(listed).size == 2 { "full" } else { "half" }
}

// Returns what "PATTERN of NAME" prints, with each relative's paths sorted.
pub fn World.relatives_answer(self, pattern: Pattern, subject: Int) -> Text {
  walks = @matching_walks(pattern, subject)
  var entries = List<Text>()
  for person in 0..@parents.size {
    reaching = walks.filter(walk => walk.end() == person)
    if person != subject and reaching.size > 0 { entries.push(@entry("P{person}", reaching)) }
  }

  "{pattern.written()} of P{subject}: {how_many(entries.size)}\n{entries.join("")}"
}

// Returns the same with --by-generation.
pub fn World.grouped_answer(self, pattern: Pattern, subject: Int) -> Text {
  walks = @matching_walks(pattern, subject)
  var total = 0, text = ""
  for height in reverse -@parents.size..@parents.size {
    var entries = List<Text>()
    for person in 0..@parents.size {
      reaching = walks.filter(walk => walk.end() == person)
      if person != subject and listed_height(reaching) == height {
        entries.push(@entry("P{person}", reaching))
      }
    }

    if entries.is_empty() { continue }
    total += entries.size
    text += "  generation {height}: {how_many(entries.size)}\n"
    for line in entries.join("").lines() { text += "  {line}\n" }
  }

  "{pattern.written()} of P{subject}: {how_many(total)}\n{text}"
}

// Takes the walks to one person, and returns the greatest height of those with the fewest moves.
fn listed_height(walks: [Walk]) -> Int? {
  shortest = walks.filter(walk => walks.all(other => walk.moves.size <= other.moves.size))
  shortest.map(walk => walk.height()).max()
}

fn how_many(people: Int) -> Text {
  match people {
    0 => "nobody"
    1 => "1 person"
    else => "{people} people"
  }
}

// Returns what "between" prints, if the patterns are named t0, t1 and so on.
pub fn World.between_answer(self, patterns: [Pattern], first: Int, second: Int) -> Text {
  @links_answer(patterns, first, second) + @links_answer(patterns, second, first)
}

fn World.links_answer(self, patterns: [Pattern], subject: Int, other: Int) -> Text {
  var entries = List<Text>()
  for i, pattern in patterns {
    reaching = @walks_between(pattern, subject, other)
    if reaching.size > 0 { entries.push(@entry("t{i}", reaching)) }
  }

  count = match entries.size {
    0 => "no terms"
    1 => "1 term"
    else => "{entries.size} terms"
  }

  "what P{other} is to P{subject}: {count}\n{entries.join("")}"
}

// Returns what to call a relative whom these walks reach, such as "full and half". Of the walks
// that fork, only those with the fewest moves have a say, and none does if a walk that goes
// straight up or straight down is shorter than them all.
pub fn World.label(self, walks: [Walk]) -> Text {
  forking = walks.filter(walk => walk.forks().size > 0)
  for walk in walks {
    is_straight = walk.height().abs() == walk.moves.size
    if is_straight and forking.all(other => walk.moves.size < other.moves.size) { return "" }
  }

  closest = forking.filter(walk => forking.all(other => walk.moves.size <= other.moves.size))
  degrees.filter(degree => closest.any(walk => @degree_of(walk) == degree)).join(" and ")
}

fn World.entry(self, title: Str, walks: [Walk]) -> Text {
  label = @label(walks)
  heading = if label.is_empty() { "  {title}\n" } else { "  {title} ({label})\n" }
  heading + walks.map(walk => "    {@shown(walk)}\n").sorted().join("")
}

fn World.shown(self, walk: Walk) -> Text {
  var text = "P{walk.people[0]}"
  for i, move in walk.moves {
    person = walk.people[i + 1]
    text += " > {role(move, @sexes[person])} P{person}"
  }

  for (first, second) in walk.forks() {
    degree = @degree_of_siblings(first, second)
    verdict = if degree == "uncertain" { "may be full or half" } else { "are {degree}" }
    text += "  [P{first} and P{second} {verdict} siblings]"
  }

  text
}

fn role(move: Str, sex: Str) -> Str {
  match "{sex} {move}" {
    "female parent" => "mother"
    "female child" => "daughter"
    "female spouse" => "wife"
    "male parent" => "father"
    "male child" => "son"
    "male spouse" => "husband"
    else => move
  }
}
