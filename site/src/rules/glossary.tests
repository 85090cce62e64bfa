test "no phrase is given two meanings" {
  listed = Term.all.sum(term => spellings(term).split_text(", ").list().size)
  expect standard.size == listed + fillers.split_text(", ").list().size
}

test "a qualifier needs the word that it changes" {
  expect only_qualifies("NO") and only_qualifies("ON REQUEST") and only_qualifies("NOT INCLUDED")
  expect not only_qualifies("SV ON REQUEST")
}

test "no way to begin a denial can be taught by itself, though the W of W/BALC can" {
  expect only_qualifies(each("NO", "WITHOUT", "W O"))
  expect not only_qualifies("W") and not only_qualifies("W O TERR")
}
