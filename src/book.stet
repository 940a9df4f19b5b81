// The book of patterns, easiest first. It's a constant, so a recipe that doesn't make its picture
// with its tools stops the build.
import ./cloth { is_meant_for }
import ./dyes { Color }
import ./notation
import ./pattern { Pattern, Tools }

pub data Page { title: Text, advice: Text, pattern: Pattern }

// A picture has a word for each row, and a recipe has commas between its steps.
fn page(title: Str, advice: Str, take tools: Tools, picture: Str, recipe: Str) -> Page {
  claim is_meant_for(result.pattern.blank.squares, read_picture(picture))
  claim result.pattern.tools == old tools

  target = read_picture(picture)
  pattern = Pattern(
    target,
    tools,
    recipe.split(',').map(step => notation.parse_step(step.words().list())),
  ) catch e {
    panic("{title} has a bad recipe: {e}")
  }

  Page { title, advice, pattern }
}

fn read_picture(picture: Str) -> List<List<Color>> {
  // Each letter gives the color at its own place.
  claim result.map(row => row.flat_map(color => color.letter.bytes)) == picture.word_list()

  picture.words().map(row => row.bytes.map(color_of))
}

fn color_of(letter: u8) -> Color {
  claim result.letter.bytes == [letter]

  Color.all.first_where(color => color.letter[0] == letter) else panic("no color has this letter")
}

pub const pages: List<Page> = [
  page(
    "Jasmine",
    "Wax keeps dye out. Try: stamp cross c3, then dip blue, then boil.",
    Tools { stamps: [:cross], dyes: [:blue] },
    """
      BBBBB
      BB.BB
      B...B
      BB.BB
      BBBBB
      """,
    "cross c3, blue, boil",
  ),
  page(
    "Marigold",
    "Dyes add up. Wax a square as soon as it's the color that you want.",
    Tools { stamps: [:star, :bud], dyes: [:yellow, :red] },
    """
      OOOOO
      OY.YO
      O.Y.O
      OY.YO
      OOOOO
      """,
    "bud c3, yellow, star c3, red, boil",
  ),
  page(
    "Amethyst",
    "A stamp may hang over the edge, if its middle is on the cloth.",
    Tools { stamps: [:cross, :bud], dyes: [:red, :blue] },
    """
      ..P..
      .PBP.
      PBPBP
      .PBP.
      ..P..
      """,
    "cross a1, cross e1, cross a5, cross e5, blue, bud c3, red, boil",
  ),
  page(
    "Two Rings",
    "What's kept out of one bath may need the next. Boil to free it.",
    Tools { stamps: [:ring], dyes: [:yellow, :blue] },
    """
      GGGGGGG
      GBB.YYG
      GBG.GYG
      GBB.YYG
      GGGGGGG
      """,
    "ring c3, yellow, boil, ring e3, blue, boil",
  ),
  page(
    "Peacock",
    "Stamps may overlap, and you may not need every stamp that you are given.",
    Tools { stamps: [:star, :gem], dyes: [:yellow, :blue] },
    """
      GGBGBGG
      GBG.GBG
      BG.G.GB
      G.GBG.G
      BG.G.GB
      GBG.GBG
      GGBGBGG
      """,
    "gem d4, blue, gem a1, gem g1, gem c5, gem e5, yellow, boil",
  ),
  page(
    "Sunburst",
    "Three dyes. In the right order, one boil is enough.",
    Tools { stamps: [:star, :bud, :gem], dyes: [:yellow, :red, :blue] },
    """
      OKKKKKO
      KOKYKOK
      KKY.YKK
      KY.Y.YK
      KKY.YKK
      KOKYKOK
      OKKKKKO
      """,
    "bud d4, yellow, star d4, gem d4, red, star a1, star g1, star a7, star g7, blue, boil",
  ),
  page(
    "Fireflies",
    "No stamp is small enough. But a dye can be used more than once.",
    Tools { stamps: [:row, :column], dyes: [:yellow, :blue] },
    """
      GGGGG
      GYGYG
      GGGGG
      GYGYG
      GGGGG
      """,
    "yellow, row c2, row c4, blue, boil, column b3, column d3, blue, boil",
  ),
  page(
    "Market Plaid",
    "Take one dye at a time, and ask which squares must stay out of it.",
    Tools { stamps: [:row, :column], dyes: [:yellow, :red, :blue] },
    """
      KBKBKBK
      O.O.O.O
      KBKBKBK
      PBPBPBP
      KBKBKBK
      O.O.O.O
      KBKBKBK
      """,
    "column b4, column d4, column f4, red, row d4, yellow, boil, row d2, row d6, blue, boil",
  ),
  page(
    "Butterfly",
    "One layer of wax can serve for two baths.",
    Tools { stamps: [:cross, :ring], dyes: [:yellow, :red, :blue] },
    """
      KKKKKKK
      KPP.OOK
      KPK.KOK
      K.....K
      KOK.KPK
      KOO.PPK
      KKKKKKK
      """,
    "ring c3, ring e5, yellow, red, boil, ring e3, ring c5, red, blue, boil",
  ),
  page(
    "Lantern",
    "Nothing here is white, so no wax can stay on to the end.",
    Tools { stamps: [:cross, :ring, :gem], dyes: [:yellow, :red, :blue] },
    """
      KKKOKKK
      KKOROKK
      KOBYBOK
      ORYKYRO
      KOBYBOK
      KKOROKK
      KKKOKKK
      """,
    """
      gem d4, yellow, boil,
      ring d4, red, boil,
      cross d2, cross b4, cross f4, cross d6, blue, boil
      """,
  ),
  page(
    "Water Lily",
    "It's a small flower, and both stamps are too big for it.",
    Tools { stamps: [:ring, :gem], dyes: [:yellow, :blue] },
    """
      GGGGGGG
      GGGGGGG
      GG.B.GG
      GYBGBYG
      GG.B.GG
      GGGGGGG
      GGGGGGG
      """,
    "gem d4, blue, boil, ring d4, yellow, ring c4, ring e4, blue, boil",
  ),
  page(
    "Royal Court",
    "The last cloth needs all that you've learned.",
    Tools { stamps: [:star, :bud], dyes: [:yellow, :red, :blue] },
    """
      PKPKPKP
      KPKKKPK
      PP.G.PP
      PKGGGKP
      PP.G.PP
      KPKKKPK
      PKPKPKP
      """,
    """
      star d4, bud d4, red, blue, boil,
      star b2, star f2, star b6, star f6, star a4, star g4, yellow, blue, boil
      """,
  ),
]
