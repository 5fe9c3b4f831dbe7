import ./kin_path { KinPath }
import ./tree { Id, Step }

// Each route is a path's steps, such as "parent child". It doesn't matter whom they pass through.
fn reached_by(person: Id, routes: [Str]) -> Relative {
  Relative { person, paths: routes.map(route => path_along(route)) }
}

fn path_along(route: Str) -> KinPath {
  var path = KinPath.at(0)
  for word in route.words() {
    step = Step.from_name(word) else panic("not a step")
    next = KinPath.of_step(path.end(), step, Id(path.end() + 1)) else panic("not a new person")
    path = path.then(next) else panic("not a new person")
  }

  path
}

test "the highest row comes first, none is empty, and each keeps its relatives in order" {
  daughter = reached_by(1, ["child"])
  brother = reached_by(2, ["parent child"])
  grandfather = reached_by(3, ["parent parent"])
  wife = reached_by(4, ["spouse"])
  expect into_rows([daughter, brother, grandfather, wife]) == [
    Row { generation: 2, relatives: [grandfather] },
    Row { generation: 0, relatives: [brother, wife] },
    Row { generation: -1, relatives: [daughter] },
  ]

  expect into_rows([]).is_empty()
}

test "a relative in several generations goes by their shortest path, and keeps the others" {
  (short, long, generation) = each(
    ("parent child", "parent parent child", 0),
    ("parent child", "parent child child", 0),
    ("spouse", "parent parent child", 0),
    ("child", "spouse parent", -1),
  )

  relative = reached_by(1, each([short, long], [long, short]))
  expect into_rows([relative]) == [Row { generation, relatives: [relative] }]
}

test "of equally short paths, the highest decides, whichever comes first" {
  (high, low) = ("parent spouse", "parent child")
  relative = reached_by(1, each([high, low], [low, high]))
  expect into_rows([relative]) == [Row { generation: 1, relatives: [relative] }]
}
