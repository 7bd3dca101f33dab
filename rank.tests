expect "{Rank.ordinary(3, 117)}" == "3/117"
expect "{Rank.exempt}" == "exempt"

test "every rank reads back from its text" {
  for position in 0..=exempt_position {
    rank = Rank.at_position(position)
    expect Rank.read("{rank}") == rank
  }
}

test "other text isn't a rank" {
  text = each("", "3", "3/", "/3", "256/0", "0/256", "-1/0", "1/2/3", "1/99999999999999999999", "x")
  expect Rank.read(text) is none
}
