// The colors that a square can have, and the chart of how dyes combine.

pub table Color | letter: Str {
  white         | "."
  yellow        | "Y"
  red           | "R"
  blue          | "B"
  orange        | "O"
  green         | "G"
  purple        | "P"
  black         | "K"
}

pub type Dye = yellow | red | blue

// The chart: a row for each color, and a column for the bath that it goes into.
table chart_row(color: Color) -> (Color, Color, Color) {
  //           yellow   red      blue
  :white  => (:yellow, :red, :blue)
  :yellow => (:yellow, :orange, :green)
  :red    => (:orange, :red, :purple)
  :blue   => (:green, :purple, :blue)
  :orange => (:orange, :orange, :black)
  :green  => (:green, :black, :green)
  :purple => (:black, :purple, :purple)
  :black  => (:black, :black, :black)
}

// Returns the color of a bare square after a bath.
pub fn mix(color: Color, dye: Dye) -> Color {
  // A bath adds its own dye, and never adds or removes another.
  claim every other: Dye {
    holds(result, other) == (holds(color, other) or other == dye)
  }

  (in_yellow, in_red, in_blue) = chart_row(color)
  match dye {
    :yellow => in_yellow
    :red => in_red
    :blue => in_blue
  }
}

// Says which dyes each color is made of, apart from the chart, so that each checks the other.
pub spec fn holds(color: Color, dye: Dye) -> Bool {
  match dye {
    :yellow => color is :yellow | :orange | :green | :black
    :red => color is :red | :orange | :purple | :black
    :blue => color is :blue | :green | :purple | :black
  }
}

expect mix(:white, :blue) == :blue
expect mix(:yellow, :blue) == :green
expect mix(:green, :blue) == :green
expect mix(:green, :red) == :black
