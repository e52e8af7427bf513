import test_tabs { css }
import ../test_helpers/player { open_game }

with test_tabs

test "the brushes and the tools each fit on one row, in the narrowest windows of both layouts" {
  tab = open_game()
  tab.resize(each(360, 960), 640)
  for row in [".brushes", ".tools"] {
    boxes = tab.bounding_boxes(css("{row} button"))
    expect boxes.all(box => box.y == boxes[0].y and box.width >= 24.0)
    expect not tab.overflows_horizontally(css("{row}, {row} button"))
  }
}
