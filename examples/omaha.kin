# The Omaha pattern, with English labels. As in the Iroquois one, the children of a mother's sister
# or a father's brother are siblings. But generations don't count in the line of a mother's father:
# all the men who descend from him through men are uncles, and all the women are mothers.

birth-sibling = parent.child
lineage = parent[male]*[male].child[male]*.(self or child)
mothers-line = parent[female].parent[male].child[male]*.child

mother = parent[female].(self or birth-sibling[female]) or mothers-line[female]
father = parent[male].(self or birth-sibling[male])
uncle = parent[female].birth-sibling[male] or mothers-line[male]
aunt = parent[male].birth-sibling[female]

sibling = (mother or father).child
sister = sibling[female]
brother = sibling[male]

# So a father's sister's children go down a generation. To a woman they're daughters and sons, and
# to a man they're nieces and nephews.
offspring = (self or sibling[same-sex] or self[female].aunt).child
daughter = offspring[female]
son = offspring[male]
cross-offspring = (sibling[opposite-sex] or self[male].aunt).child
niece = cross-offspring[female]
nephew = cross-offspring[male]
