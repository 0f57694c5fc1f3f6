const black = colors.rgb(0, 0, 0)
const white = colors.rgb(255, 255, 255)

expect Target { color: black }.color_gap(white) == 100.0

// In Oklab, red is (0.628, 0.225, 0.126) and blue is (0.452, -0.032, -0.312).
expect Target { color: colors.rgb(255, 0, 0) }.color_gap(colors.rgb(0, 0, 255)) == 53.7

test "a tile is a success only once its color and surface are both painted" {
  target = Target { color: white }
  var tile = Tile {}
  tile.paint(:no_faults)
  expect target.judge(tile) == :untested
  tile.paint(:color(white))
  expect target.judge(tile) == :untested
  tile.paint(:surface(:satin))
  expect target.judge(tile) == :success
  tile.paint(:fault(:crazing))
  expect target.judge(tile) == :failure
  tile.paint(:no_faults)
  expect target.judge(tile) == :success
  tile.paint(:eraser)
  expect tile.is_blank()
}

test "a color that's exactly at the tolerance is accepted" {
  target = Target { color: white, tolerance: 3 }
  expect target.color_gap(colors.rgb(245, 245, 245)) == 3.0
  expect target.accepts(colors.rgb(245, 245, 245))
  expect not target.accepts(colors.rgb(244, 244, 244))
}

test "a second coat changes nothing" (surface: Surface, fault: Fault, faults: List<Fault>) {
  brushes: List<Brush> = [:color(white), :surface(surface), :fault(fault), :no_faults, :eraser]
  for brush in brushes {
    var tile = Tile { color: black, faults }
    tile.paint(brush)
    once = copy tile
    tile.paint(brush)
    expect tile == once
  }
}
