// The wax stamps, and which squares each one covers.

// A place on the cloth, counted from 0 at the top left.
pub data Spot { column: Size, row: Size }

// A picture has a word for each row, with # for wax. Its sides are odd, so that it has a middle.
pub table Stamp | picture: Str {
  cross         | ".#. ### .#."
  star          | "#.# .#. #.#"
  bud           | ".#. #.# .#."
  ring          | "### #.# ###"
  gem           | "..#.. .#.#. #...# .#.#. ..#.."
  row           | "#######"
  column        | "# # # # # # #"
}

// The build splits the pictures, which lets a proof read their rows.
const rows_by_stamp: List<List<Text>> =
  Stamp.all.map(stamp => stamp.picture.words().map(row => "{row}"))

pub fn Stamp.rows(self) -> [Text] { rows_by_stamp[Int(self)] }

// Says whether the stamp puts wax on `spot` when its middle is pressed on `middle`.
pub fn Stamp.covers(self, middle: Spot, spot: Spot) -> Bool {
  claim result
    == has_wax_at(self, (spot.column - middle.column).abs(), (spot.row - middle.row).abs())

  rows = @rows()
  row = rows.get(spot.row - middle.row + rows.size / 2) else return false
  row.get(spot.column - middle.column + row.size / 2) is some('#')
}

// Gives each shape by distances from its middle, apart from the pictures, so each checks the other.
spec fn has_wax_at(stamp: Stamp, across: Int, down: Int) -> Bool {
  match stamp {
    :cross => across + down <= 1
    :star => across == down and across <= 1
    :bud => across + down == 1
    :ring => max(across, down) == 1
    :gem => across + down == 2
    :row => down == 0 and across <= 3
    :column => across == 0 and down <= 3
  }
}

test "every stamp is a rectangle with a middle" {
  rows = each(Stamp.all).rows()
  expect rows.size % 2 == 1 and rows[0].size % 2 == 1
  expect rows.all(row => row.size == rows[0].size)
}
