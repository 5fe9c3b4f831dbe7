// The trees that the tests of several rules share.

// Ann's line of fathers goes back to Abe, and her mother's father is Otto.
pub const abes_family = """
  Abe: male
  Gus: male, child of Abe
  Gwen: female
  Otto: male
  Dan: male, child of Gus and Gwen
  Cora: female, child of Otto
  Ann: female, child of Cora and Dan
  """

// Cora and Edith are full sisters. The text ends with a line break, so that more people can follow.
pub const two_sisters = """
  Gus: male
  Gwen: female
  Cora: female, child of Gus and Gwen
  Edith: female, child of Gus and Gwen

  """

// Bob is Ann's half brother, and also her full cousin Kate's son.
pub const twice_married_dan = two_sisters + """
  Kate: female, child of Edith
  Dan: male, married to Cora and Kate
  Ann: female, child of Cora and Dan
  Bob: male, child of Kate and Dan
  """

// Returns the lines of a tree in which siblings have children together for 40 generations, from
// NAME0a and NAME0b down to NAME40a and NAME40b. A trillion paths lead from either end to the
// other.
pub fn inbred_line(name: Str, first_parents: Str) -> Text {
  var text = "", parents = "{first_parents}"
  for n in 0..=40 {
    text += "{name}{n}a: child of {parents}\n{name}{n}b: child of {parents}\n"
    parents = "{name}{n}a and {name}{n}b"
  }

  text
}
