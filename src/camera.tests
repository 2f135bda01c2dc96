type Along = Int where 0 <= it < cliff_length
type Up = Int where 0 <= it < cliff_height

test "the focus is always on the screen" (zoom: Zoom, x: Along, y: Up, columns: u8, rows: u8) {
  camera = Camera.new(zoom, Point { x, y }, Int(columns) + 1, Int(rows) + 2)
  expect 0 <= camera.column_of(x) < camera.columns and 0 <= camera.row_of(y) < camera.rows
  expect camera.heights_of(camera.row_of(y)).has(y)
  expect camera.column_of(camera.x_of(3)) == 3
}

test "the widest view holds the whole cliff" (x: Along, y: Up, columns: u8, rows: u8) {
  camera = Camera.new(:coast, Point { x, y }, Int(columns) + 1, Int(rows) + 2)
  expect camera.column_of(0) == 0 and camera.column_of(cliff_length - 1) < camera.columns
  expect camera.row_of(cliff_height - 1) >= 0 and camera.row_of(-1) == camera.rows - 1
}

test "a close view is centered on its focus" {
  camera = Camera.new(:beds, Point { x: 5000, y: 1000 }, 81, 21)
  expect camera.column_of(5000) == 40 and camera.row_of(1000) == 10
}

test "zooming stops at each end" {
  expect Zoom.coast.wider() is :coast and Zoom.coast.closer() is :headland
  expect Zoom.grain.closer() is :grain and Zoom.grain.wider() is :beds
}
