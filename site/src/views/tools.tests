import test_tabs { css }
import ../player { cells, dab, open_game }

with test_tabs

test "each brush has its own color's symbol, and paints that color" {
  tab = open_game()
  for i, color in Color.all {
    expect tab.attribute(css(".brush.{color.name} path"), "d") == ink.symbol(:lit(color))
    tab.click(css(".brush.{color.name}"))
    dab(tab, "forecaster", i / 3 + 1, i % 3 + 1)
  }

  expect cells(tab, "forecaster") == "GBR Y.. ..."
}
