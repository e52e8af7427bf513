import ../rules/helpers { drawn }

test "the forecast follows the commonest color on the map" {
  expect outlook(commonest_on_map(drawn(2, "RR RR  YY YY  BG BR")))
    == "Rain spreading from all directions."
}
