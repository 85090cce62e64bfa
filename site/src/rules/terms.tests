test "more of the same thing keeps a promise, and less doesn't" {
  expect Term.half_board.keeps(:breakfast) and not Term.breakfast.keeps(:half_board)
  expect Term.king.keeps(:double) and not Term.double.keeps(:king)
  expect Term.free_24_hours.keeps(:free_7_days) and not Term.free_7_days.keeps(:free_24_hours)
}

test "something else doesn't keep a promise, even if it costs more" {
  expect not Term.king.keeps(:twin)
  expect not Term.seafront.keeps(:garden_view)
  expect not Term.all_inclusive.keeps(:standard)
}

test "the hotel's choice of beds leaves a double open" {
  expect Term.double_or_twin.leaves_open(:double)
  expect not Term.double_or_twin.leaves_open(:king)
  expect Term.twin.keeps(:double_or_twin)
}

test "a new term takes the place of the one for its aspect" {
  expect with_term([:sea_view, :twin], :garden_view) == [:twin, :garden_view]
}

test "there's one term for each party, and its label has its numbers" {
  var expected = List<(Int, Int, Text)>()
  for adults in 1..=6 {
    for children in 0..=4 {
      rest = if children == 0 { "" } else { " and {children.with_noun("child", "children")}" }
      expected.push((adults, children, "{adults.with_noun("adult", "adults")}{rest}"))
    }
  }

  expect Aspect.guests.terms().map(it => (it.adults, it.children, Text(it.label))) == expected
}

test "a child may have an adult's place, but never the other way round" {
  expect Term.adults_4.keeps(:adults_2_children_2) and not Term.adults_2_children_2.keeps(:adults_4)
  expect not Term.adults_1_children_4.keeps(:adults_2)
  expect not Term.adults_3.keeps(:adults_2_children_2)
}
