// A spot is a millimeter, a move takes a tenth of its length in filament, and a sample 0.001 mm.
const layout = Layout {
  left: 0,
  front: 50,
  spacing: 1000,
  filament_per_length: 0.0001,
  filament_per_sample: 0.001,
}

fn text_of(spots: [Spot], samples: [u32]? = none) -> Text {
  var writer = Writer.new(layout, path.spot(250, 250)), out = List<u8>()
  writer.start_layer(1, 200, _ => {})
  writer.flush(_ => {})
  writer.add_path(spots, samples, bytes => out.extend(bytes))
  writer.flush(bytes => out.extend(bytes))
  out.utf8_lossy()
}

test "a move's numbers are spelled right at every length" {
  spots = [(0, 0), (3, 4), (66, 4), (130, 4), (130, 104), (0, 104)].map(((x, y)) => path.spot(x, y))
  expect text_of(spots) == """
    G0 X0.000 Y0.050 F9000
    G1 X3.000 Y4.050 E0.50000 F2400
    G1 X66.000 Y4.050 E6.30000
    G1 X130.000 Y4.050 E6.40000
    G1 X130.000 Y104.050 E10.00000
    G1 X0.000 Y104.050 E13.00000

    """
}

test "a stroke's moves take the filament for their samples, whatever their length" {
  expect text_of([path.spot(0, 0), path.spot(200, 0), path.spot(200, 1)], [0, 3, 12_345]) == """
    G0 X0.000 Y0.050 F9000
    G1 X200.000 Y0.050 E0.00300 F2400
    G1 X200.000 Y1.050 E12.34500

    """
}

test "a path may be longer than the buffer" {
  spots = List.filled_by(10_002, at => path.spot(at % 2, 0))
  expect text_of(spots)
    == "G0 X0.000 Y0.050 F9000\nG1 X1.000 Y0.050 E0.10000 F2400\n"
      + "G1 X0.000 Y0.050 E0.10000\nG1 X1.000 Y0.050 E0.10000\n".repeat(5000)
}
