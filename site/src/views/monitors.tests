import test_tabs { BrowserTab }
import ../pictures/ink
import ../test_helpers/plain
import ../test_helpers/player { color_in, open_saved }
import ../test_helpers/reader { digit_at, symbol_at }

with test_tabs

// The pictures are largest in a large window, which makes them easiest to read.
fn open_large(day: Str, painting: Str) -> BrowserTab {
  tab = open_saved(day, painting)
  tab.resize(1920, 1200, pixel_ratio: 2.0)
  tab
}

fn lane_middle(lane: Int) -> F64 { 70.25 + 8.5 * F64(lane) }

// The digits in a lane, for each row and then each column.
fn read_lane(tab: BrowserTab, shot: Str, size: Size, lane: Int) -> List<Int> {
  var digits = List<Int>()
  for line in 0..2 * size {
    (along, across) = ((F64(line % size) + 0.5) * 64.0 / F64(size), lane_middle(lane))
    (x, y) = if line < size { (across, along) } else { (along, across) }
    digits.push(digit_at(tab, shot, x, y))
  }

  digits
}

const sunday = "BBBBBBB BBBBBBB BBBBBBB BYBYBYB BBRRRBB BBBRBBB BBRBRBB  "
  + "BBBBBBB BBBBBBB BBBBBBB BBBBBBB BBYGYBB YBBGBBY GGGGGGG  "
  + "BRRRRRB RYYYYYR YGGGGGY GBBBBBG GBRYRBG BBYRYBB YRGBGRY"

// This shot has every digit that a count can be.
test "the digits on Sunday's shot without green are the counts of its hidden layers" {
  set_time_limit(120s)
  tab = open_large("sunday", "")
  var seen = Set<Int>()
  for lane, kind in plain.kinds('G') {
    digits = read_lane(tab, ".monitor.green", 7, lane)
    expect digits == plain.counts(plain.shot(sunday, 'G'), 7, kind)
    for digit in digits { seen.add(digit) }
  }

  expect seen.size == 8
}

test "a count keeps its digit whether it's short, met or overrun" {
  set_time_limit(120s)
  tab = open_large("monday", "YY. RRR ...  G.G ... ...  .B. BBB BBB")
  shot = ".monitor.blue"

  // The lanes are green, red, yellow and black. Row 1 is short of green, and has too much yellow.
  expect read_lane(tab, shot, 3, 0) == [2, 0, 2, 2, 0, 2]
  expect read_lane(tab, shot, 3, 1) == [0, 3, 1, 1, 2, 1]
  expect read_lane(tab, shot, 3, 2) == [1, 0, 0, 0, 1, 0]
  expect color_in(tab, shot, lane_middle(0) - 2.8, 10.67) == ink.of(:lit(:green))
  expect color_in(tab, shot, lane_middle(2) - 2.8, 10.67) == ink.white
}

test "each shot's lanes have the symbols of the three colors that it keeps, and then black's" {
  set_time_limit(120s)
  tab = open_large("monday", "")
  for (shot, kinds) in [("green", "BRYK"), ("blue", "GRYK"), ("red", "GBYK"), ("yellow", "GBRK")] {
    for lane, kind in kinds.bytes {
      (panel, middle) = (".monitor.{shot}", lane_middle(lane))
      expect symbol_at(tab, panel, middle, middle) == kind

      // This point is inside all five symbols.
      expect color_in(tab, panel, middle, middle + 0.9) == ink.legible(plain.pixel_named(kind))
    }
  }
}
