// Arranges an answer's relatives in the rows of a kinship chart, one for each generation.
import ./kin_path { KinPath }
import ./relatives { Relative }

pub data Row { generation: Int, relatives: List<Relative> }

// Returns the highest row first. This moves the relatives, since their paths may take gigabytes.
pub fn into_rows(take found: List<Relative>) -> List<Row> {
  claim are_rows(result, old found)

  var groups = Map<Int, List<Relative>>()
  for at, relative in take found {
    invariant every generation, group in groups {
      group.size > 0 and group == (old found)[..at].filter(done => belongs_in(done, generation))
    }

    invariant every done in (old found)[..at] {
      any generation, _ in groups { belongs_in(done, generation) }
    }

    groups.get_or_insert(generation_of(relative), []).push(relative)
  }

  var rows = List<Row>()
  for generation, relatives in take groups { rows.push(Row { generation, relatives }) }
  prove rows.all_distinct(row => row.generation)
  prove every row in rows {
    row.relatives.size > 0
      and row.relatives == (old found).filter(relative => belongs_in(relative, row.generation))
  }

  prove every relative in old found {
    any row in rows { belongs_in(relative, row.generation) }
  }

  rows.sort_by(row => -row.generation)
  rows
}

// A relative is only listed once, though their paths may reach several generations. The shortest
// path decides, and the highest generation settles a tie.
fn generation_of(relative: Relative) -> Int {
  claim belongs_in(relative, result)

  deciding = relative.paths.min_by(path => (path.steps.size, -path.generation()))
    else panic("a relative has at least one path")
  deciding.generation()
}

// The highest row is first, and none is empty. Each has just the relatives who belong in it, as
// they are in `found` and in the same order, and everyone has a row.
pub spec fn are_rows(rows: [Row], found: [Relative]) -> Bool {
  (every i in 0..rows.size {
    every j in 0..i { rows[j].generation > rows[i].generation }
  })
    and (every row in rows {
      row.relatives.size > 0
        and row.relatives == found.filter(relative => belongs_in(relative, row.generation))
    })
    and every relative in found {
      any row in rows { belongs_in(relative, row.generation) }
    }
}

// One of the relative's shortest paths reaches the generation, and none of those goes higher.
spec fn belongs_in(relative: Relative, generation: Int) -> Bool {
  any path in relative.paths {
    height(path) == generation and every other in relative.paths {
      other.steps.size > path.steps.size
        or (other.steps.size == path.steps.size and height(other) <= generation)
    }
  }
}

spec fn height(path: KinPath) -> Int {
  path.steps.count(step => step == :parent) - path.steps.count(step => step == :child)
}

// Wherever the rule puts people, the rows have the same people with the same paths.
pub proof fn rows_change_nobody(rows: [Row], found: [Relative], relative: Relative) {
  require are_rows(rows, found)
  claim found.has(relative) == any row in rows { row.relatives.has(relative) }
}

// Nor is anyone there twice, in one row or in two.
pub proof fn rows_repeat_nobody(rows: [Row], found: [Relative]) {
  require are_rows(rows, found), found.all_distinct(relative => relative.person)
  claim every row in rows { row.relatives.all_distinct(relative => relative.person) }
  claim every i in 0..rows.size {
    every j in 0..i {
      every first in rows[j].relatives {
        every second in rows[i].relatives { first.person != second.person }
      }
    }
  }
}
