# The Hawaiian pattern, with English labels. Only generation and sex matter, so every cousin is a
# sister or a brother, and every aunt is a mother.

blood-relative = parent*.child*

grandparent = blood-relative[generation 2.., shortest]
mother = blood-relative[generation 1, female, shortest]
father = blood-relative[generation 1, male, shortest]
sister = blood-relative[generation 0, female, shortest]
brother = blood-relative[generation 0, male, shortest]
daughter = blood-relative[generation -1, female, shortest]
son = blood-relative[generation -1, male, shortest]
grandchild = blood-relative[generation ..-2, shortest]
