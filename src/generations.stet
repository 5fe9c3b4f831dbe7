// Arranges an answer's relatives in the rows of a kinship chart, one for each generation.
import ./relatives { Relative }

pub data Row { generation: Int, relatives: List<Relative> }

// Returns the highest row first. This moves the relatives, since their paths may take gigabytes.
pub fn into_rows(take found: List<Relative>) -> List<Row> {
  var groups = Map<Int, List<Relative>>()
  for relative in take found {
    groups.get_or_insert(generation_of(relative), []).push(relative)
  }

  var rows = List<Row>()
  for generation, relatives in take groups { rows.push(Row { generation, relatives }) }
  rows.sort_by(row => -row.generation)
  rows
}

// A relative is only listed once, though their paths may reach several generations. The shortest
// path decides, and the highest generation settles a tie.
fn generation_of(relative: Relative) -> Int {
  deciding = relative.paths.min_by(path => (path.steps.size, -path.generation()))
    else panic("a relative has at least one path")
  deciding.generation()
}
