part of stamp

// Counting dots from the far edge counts cells from there too.
proof fn cells_count_back(stamp: Stamp, x: Int, y: Int) {
  claim (stamp.left + stamp.cells.columns * stamp.cell_width - 1 - x).floor_div(stamp.cell_width)
    == stamp.cells.columns - 1 - stamp.column_of(x)
  claim (stamp.top + stamp.cells.rows * stamp.cell_height - 1 - y).floor_div(stamp.cell_height)
    == stamp.cells.rows - 1 - stamp.row_of(y)
}
