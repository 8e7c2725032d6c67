import ./sketches { sketch }

test "a tag goes in the middle of a piece, but never in its hole" {
  expect measure_piece(sketch("..... .### .### .###")).middle == Point { x: 2, y: 2 }
  expect measure_piece(sketch(".###### #...### #...### #...### .######")).middle
    == Point { x: 5, y: 2 }
}
