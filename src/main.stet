import ./dyes { Dye }
import ./view

fn main() {
  for line in view.chart(Dye.all).lines() { Console.print(line) }
}
