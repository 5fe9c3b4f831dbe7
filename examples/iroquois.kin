# The Iroquois pattern, with English labels. A mother's sister is a mother, and a father's brother
# is a father, so their children are siblings and not cousins.

birth-sibling = parent.child
parallel-elder = parent or parent.birth-sibling[same-sex]
cross-elder = parent.birth-sibling[opposite-sex]

mother = parallel-elder[female]
father = parallel-elder[male]
aunt = cross-elder[female]
uncle = cross-elder[male]

sibling = parallel-elder.child
elder-sister = sibling[female, older]
younger-sister = sibling[female, younger]
elder-brother = sibling[male, older]
younger-brother = sibling[male, younger]
cousin = cross-elder.child except sibling
