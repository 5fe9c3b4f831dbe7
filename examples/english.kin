# English kinship terms.

mother = parent[female]
father = parent[male]
daughter = child[female]
son = child[male]
wife = spouse[female]
husband = spouse[male]

sibling = parent.child
sister = sibling[female]
brother = sibling[male]
half-sibling = sibling[half]

grandparent = parent.parent
grandchild = child.child
ancestor = parent+
descendant = child+
aunt = parent.sister or parent.sibling.wife
uncle = parent.brother or parent.sibling.husband
niece = (self or spouse).sibling.daughter
nephew = (self or spouse).sibling.son

cousin = parent.sibling.child
second-cousin = parent.cousin.child
cousin-once-removed = cousin.child or parent.cousin

step-parent = parent.spouse except parent
step-sibling = step-parent.child except sibling
parent-in-law = spouse.parent
sibling-in-law = spouse.sibling or sibling.spouse
