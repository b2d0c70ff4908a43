# comparable
Matches each member of one group to similar members of another, under distance limits and exact
strata, and reports how balanced the matched groups are.
