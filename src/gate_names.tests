const six_by_four = Garden { width: 6, height: 4 }

test "each name opens its own place, in either case" {
  (initial, border) = each(("N", Border.north), ("E", :east), ("S", :south), ("W", :west))
  number = each(1..=six_by_four.length_of(border))
  place = six_by_four.place(border, number - 1)
  expect read(six_by_four, "{each(initial, initial.lower_ascii())}{number}")
    == List.filled_by(20, other => other == place)
}

test "the order doesn't matter, and every place may be a gate" {
  expect read(six_by_four, "e4,N1,W2") == read(six_by_four, "W2,E4,n1")
  expect read(Garden { width: 1, height: 1 }, "N1,E1,S1,W1") == [true, true, true, true]
}

test "a malformed name is refused" {
  name =
    each("", "N", "1", "X1", "1N", "NE1", "N1x", "N+1", "N-1", " E1", "N 1", "N1.0", "É1", "N١")
  expect read(six_by_four, each("S2,{name}", "{name},S2")) fails :malformed(name)
}

test "a name that's off the garden is refused" {
  name = each("N0", "N7", "s7", "E5", "W5", "N99999999999999999999")
  expect read(six_by_four, "N6,{name}") fails :off_garden(name)
}

test "a gate can't be named twice, however it's spelled" {
  name = each("N1", "n1", "N01")
  expect read(six_by_four, "N1,W1,{name}") fails :repeated(name)
}

expect read(six_by_four, "") fails :no_names
