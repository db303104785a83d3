test "cells that differ are shown differently" {
  cells: List<Cell> = [
    :label("7"),
    :int(7),
    :text("7"),
    :bytes([7]),
    :null,
    :text("null"),
    :bool(true),
  ]
  expect cells.map(cell => "{cell}").join(" ") == `<7> 7 "7" 0x07 null "null" true`
}
