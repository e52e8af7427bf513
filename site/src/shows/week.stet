// The seven shows that are drawn by hand. Each drawing has the forecaster, the desk and the map
// side by side.
import ../rules/scene { Scene, Spot }
import ../rules/scene_text
import ./broadcast { Broadcast }

pub table Day | label: Str {
  monday      | "Monday"
  tuesday     | "Tuesday"
  wednesday   | "Wednesday"
  thursday    | "Thursday"
  friday      | "Friday"
  saturday    | "Saturday"
  sunday      | "Sunday"
}

pub fn Day.broadcast(self) -> Broadcast {
  match self {
    :monday => Broadcast {
      title: "Sound check",
      opening: "Start with the forecaster. A cell can only take a color if its row and its column "
        + "still have that color lit, in all three shots that show it.",
      forecast: "Sunshine, showers, and one forecaster, present and visible.",
      backdrop: :green,
      face: in_row(0, [1]),
      scene: side_by_side("""
        GYG  GGG  BBY
        RRR  GGG  BBB
        GRG  YYY  BBB
        """),
    }
    :tuesday => Broadcast {
      title: "Clear night",
      opening: "A black pixel means that all three layers have the color that the shot removes.",
      forecast: "A clear night with a crescent moon. The sky was painted green, which saved on lighting.",
      backdrop: :green,
      face: in_row(0, [1]),
      scene: side_by_side("""
        GYGG  GGGG  GGYY
        BBBG  GGGG  GGGY
        GBGG  GGGG  GGGG
        GBGG  RRRR  BBBB
        """),
    }
    :wednesday => Broadcast {
      title: "The green jacket",
      opening: "Wardrobe did warn them. To find a desk cell, read the shot that removes the color "
        + "in front of it.",
      forecast: "Rain with one sunny spell, says a floating head. Two hands and a tie agree.",
      backdrop: :green,
      face: in_row(1, [2]),
      scene: side_by_side("""
        GGRGG  GGGGG  BBBBY
        GGYGG  GGGGG  BBBBB
        YGRGY  GGGGG  BBBBB
        GGRGG  GGGGG  BBBBB
        GGGGG  RYYYR  BGGGB
        """),
    }
    :thursday => Broadcast {
      title: "Umbrella weather",
      opening: "After yesterday, the studio has switched to a blue screen. Nobody thought about the rain.",
      forecast: "Heavy showers all day, though you'll have to take our word for it.",
      backdrop: :blue,
      face: in_row(2, [2]),
      scene: side_by_side("""
        BRRRB  BBBBB  GGGGG
        RRRRR  BBBBB  GYGYG
        BBYBB  BBBBB  BGBGB
        BYYYB  BBRBB  GBGBG
        BYBYB  RRRRR  BGBGB
        """),
    }
    :friday => Broadcast {
      title: "Thunder",
      opening: "When a line won't give, look at the lines that cross it.",
      forecast: "Storms after dark. Please don't stand as close to the lightning as our forecaster.",
      backdrop: :green,
      face: in_row(1, [1, 2]),
      scene: side_by_side("""
        GRRGGG  GGGGGG  GGGBBB
        GYYGGG  GGGGGG  GGGBBB
        RRRRGG  GBBGGG  GGGGGY
        YRRGGG  GBYGGG  GRGGYY
        GRRGGG  GGBGGG  RRRGYG
        GRRGGG  BBBBBB  RRRYRR
        """),
    }
    :saturday => Broadcast {
      title: "Heat wave",
      opening: "It's so hot that the screen has turned red. Something is hiding behind the forecaster.",
      forecast: "Scorching on the coast. The studio cat has found the only shade, behind the forecaster.",
      backdrop: :red,
      face: in_row(1, [3, 4]),
      scene: side_by_side("""
        RRRGGR  RRRRRR  YYBBBB
        RRRYYR  RRRRRR  YYBBRB
        RYGGGG  RRRYRY  BBBRRR
        RRRGGY  GRRYYY  BBBBRB
        RRRGGR  YRRYYR  BBBBBG
        RRRYYR  GGGGGG  BYBYGG
        """),
    }
    :sunday => Broadcast {
      title: "The long-range outlook",
      opening: "The last show of the week uses every color in the building.",
      forecast: "A rainbow to end the week, with one stripe fewer than we ordered.",
      backdrop: :blue,
      face: in_row(3, [3]),
      scene: side_by_side("""
        BBBBBBB  BBBBBBB  BRRRRRB
        BBBBBBB  BBBBBBB  RYYYYYR
        BBBBBBB  BBBBBBB  YGGGGGY
        BYBYBYB  BBBBBBB  GBBBBBG
        BBRRRBB  BBYGYBB  GBRYRBG
        BBBRBBB  YBBGBBY  BBYRYBB
        BBRBRBB  GGGGGGG  YRGBGRY
        """),
    }
  }
}

fn in_row(row: Int, columns: [Int]) -> List<Spot> { columns.map(column => Spot { row, column }) }

pub fn side_by_side(drawing: Str) -> Scene {
  rows = drawing.lines()
  var letters = ""
  for layer in 0..3 {
    for row in rows { letters.add(row.words().list()[layer]) }
  }

  scene_text.read(rows.size, letters) else panic("a show is misdrawn")
}
