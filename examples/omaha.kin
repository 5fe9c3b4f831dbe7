# The Omaha pattern, with English labels. As in the Iroquois one, the children of a mother's sister
# or a father's brother are siblings. But generations don't count in the line of a mother's father:
# all the men who descend from him through men are uncles, and all the women are mothers.
#
# How far it goes: it covers blood relatives of known sex who share an ancestor at most three
# generations above each, so as far as second cousins, where no relatives marry (nor do in-laws).
# There, mother or father is answered by daughter or son, aunt or uncle by niece or nephew, and
# sister or brother by sister or brother, and nobody gets two of these ten terms. Whoever has none
# would be a grandparent or a grandchild, which aren't defined here, or is linked through someone
# whose sex isn't given. Farther out, a missing term is this file's gap, and not the Omaha pattern.
# Where relatives marry, each line gives its own term, so in reed.tree Kate is Tess's mother through
# Ann, and her daughter through Leo.

birth-sibling = parent.child
near-sibling = birth-sibling or parent.birth-sibling[same-sex].child
lineage = parent[male]*[male].child[male]*.(self or child)

# These two answer each other: I'm an aunts-child to each cousin in my mothers-line.
mothers-line = parent[female].(parent[male] or near-sibling[male]).child[male]*.child
aunts-child = parent[male]+.near-sibling[female].child

# The siblings through whom the terms below go on, to their children or from mine.
linking-sibling = near-sibling or mothers-line[female].child or parent[female].aunts-child

mother = parent[female].(self or linking-sibling[female]) or mothers-line[female]
father = parent[male].(self or linking-sibling[male])
uncle = parent[female].linking-sibling[male] or mothers-line[male]
aunt = parent[male].linking-sibling[female]

sibling = linking-sibling or (mother or father).child
sister = sibling[female]
brother = sibling[male]

# So a father's sister's children go down a generation. To a woman they're daughters and sons, and
# to a man they're nieces and nephews.
offspring = (self or linking-sibling[same-sex]).child or self[female].aunts-child
daughter = offspring[female]
son = offspring[male]
cross-offspring = linking-sibling[opposite-sex].child or self[male].aunts-child
niece = cross-offspring[female]
nephew = cross-offspring[male]
