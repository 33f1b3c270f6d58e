import ./plain { rules_of }

expect moves(rules_of("1,2,5-9,20+")) == ["Take 1, 2, 5 to 9 or 20 or more matches."]
expect moves(rules_of("0:uneven")) == ["Take no matches and split the rest into two unequal heaps."]

expect moves(rules_of("0.6")) == [
  "Take 1 match, if that leaves at least one.",
  "Take 1 match and split the rest into two heaps.",
]

expect moves(rules_of("0.137")) == [
  "Take 1 to 3 matches, if that is the whole heap.",
  "Take 2 or 3 matches, if that leaves at least one.",
  "Take 3 matches and split the rest into two heaps.",
]
