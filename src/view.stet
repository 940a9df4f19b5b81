// Turns the game into lines of text.
import unicode
import ./dyes { Color, Dye, mix }

// Shows what each of these dyes does to each color.
pub fn chart(baths: [Dye]) -> Text {
  var rows: List<List<Text>> = [["A bare square"] + baths.map(dye => "in {dye.name}")]
  for color in Color.all {
    rows.push([label(color)] + baths.map(dye => label(mix(color, dye))))
  }

  unicode.format_table(rows, [])
}

fn label(color: Color) -> Text { "{color.letter} {color.name}" }
