// How many more searches of 3,200 boxes are made before the list is, if it ever is.
fn searches_until_list(edit budget: Budget, swept: Size) -> Int? {
  for count in 0..1000 {
    if budget.favors_list(3200) { return count }
    budget.note_search(3200, swept)
  }

  none
}

test "the rooms are listed sooner if searches are slow, and never near the end of a call" {
  (lookups, swept, expected) = each(
    (1000, 3200, some(10)),
    (1000, 32, some(243)),
    (19, 3200, none),
    (400, 32, none),
    (1, 3200, none),
  )

  var budget = Budget(lookups)
  expect searches_until_list(edit budget, swept) == expected
}

test "each list that's given up makes the next wait longer" {
  var budget = Budget(1000)
  for expected in [10, 21, 63] {
    expect searches_until_list(edit budget, 3200) == expected
    budget.note_listing()
  }
}

test "a list pays for its new rooms with the searches that it saves" {
  var budget = Budget(1000)
  budget.note_search(3200, 700)
  budget.note_listing()
  expect budget.rooms_allowed() == 400
  budget.note_rooms_added(300)
  budget.note_lookup()
  expect budget.rooms_allowed() == 500
}
