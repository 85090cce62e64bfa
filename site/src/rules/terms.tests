test "more of the same thing keeps a promise, and less doesn't" {
  expect Term.half_board.keeps(:breakfast) and not Term.breakfast.keeps(:half_board)
  expect Term.king.keeps(:double) and not Term.double.keeps(:king)
  expect Term.free_24_hours.keeps(:free_7_days) and not Term.free_7_days.keeps(:free_24_hours)
}

test "something else doesn't keep a promise, even if it costs more" {
  expect not Term.king.keeps(:twin)
  expect not Term.seafront.keeps(:garden_view)
  expect not Term.all_inclusive.keeps(:standard)
}

test "the hotel's choice of beds leaves a double open" {
  expect Term.double_or_twin.leaves_open(:double)
  expect not Term.double_or_twin.leaves_open(:king)
  expect Term.twin.keeps(:double_or_twin)
}

test "a new term takes the place of the one for its aspect" {
  expect with_term([:sea_view, :twin], :garden_view) == [:twin, :garden_view]
}
