// Words the answers.
import ./answers { Link }
import ./generations { Row }
import ./kin_path { Degree, KinPath }
import ./relatives { Relative, closest_degrees }
import ./tree { Id, Sex, Step, Tree }

// Lists the relatives that a question found, with the paths to each.
pub fn list_relatives(question: Str, found: [Relative], tree: Tree) -> Text {
  var text = "{question}: {head_count(found.size)}\n"
  for relative in found {
    text += entry(tree.people[relative.person].name, relative, tree)
  }

  text
}

// Lists the relatives under a heading for each generation.
pub fn list_rows(question: Str, rows: [Row], tree: Tree) -> Text {
  var text = "{question}: {head_count(rows.sum(row => row.relatives.size))}\n"
  for row in rows {
    text += "  generation {row.generation}: {head_count(row.relatives.size)}\n"
    for relative in row.relatives {
      text += entry(tree.people[relative.person].name, relative, tree, indent: "    ")
    }
  }

  text
}

fn head_count(count: Int) -> Text {
  if count == 0 { "nobody" } else { count.with_noun("person", "people") }
}

// Lists the terms that `subject` would use for `other`.
pub fn list_links(subject: Id, other: Id, links: [Link], tree: Tree) -> Text {
  count = if links.is_empty() { "no terms" } else { links.size.with_noun("term", "terms") }
  var text = "what {tree.people[other].name} is to {tree.people[subject].name}: {count}\n"
  for link in links { text += entry(link.term, link.relative, tree) }
  text
}

fn entry(title: Str, relative: Relative, tree: Tree, indent: Str = "  ") -> Text {
  degrees = closest_degrees(relative.paths, tree).map(degree => degree.name)
  var text = if degrees.is_empty() {
    "{indent}{title}\n"
  } else {
    "{indent}{title} ({degrees.join(" and ")})\n"
  }

  for path in relative.paths { text += "{indent}  {describe_path(path, tree)}\n" }
  text
}

// As in "Ann > mother Cora > son Bob  [Ann and Bob are half siblings]".
fn describe_path(path: KinPath, tree: Tree) -> Text {
  people = path.people.map(id => tree.people[id])
  var text = "{people[0].name}"
  for i, step in path.steps {
    text += " > {role(step, people[i + 1].sex)} {people[i + 1].name}"
  }

  for at in 1..path.steps.size {
    if path.branches_at(at) {
      text += "  [{people[at - 1].name} and {people[at + 1].name} {verdict(path.degree_at(at, tree))}]"
    }
  }

  text
}

table role(step: Step, sex: Sex?) -> Str {
  :parent | some(:female) => "mother"
  :parent | some(:male)   => "father"
  :parent | none          => "parent"
  :child  | some(:female) => "daughter"
  :child  | some(:male)   => "son"
  :child  | none          => "child"
  :spouse | some(:female) => "wife"
  :spouse | some(:male)   => "husband"
  :spouse | none          => "spouse"
}

table verdict(degree: Degree) -> Str {
  :full      => "are full siblings"
  :half      => "are half siblings"
  :uncertain => "may be full or half siblings"
}
