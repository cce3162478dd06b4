import ../geometry/curves { Curve }

fn stick(strand: Size, y: F64, over_line: Size?) -> Piece {
  Piece { strand, over_line, curves: [Curve.straight(Point { x: -3.0, y }, Point { x: 3.0, y })] }
}

test "a picture is scaled to fit, and each strand is stroked with its edge and then its color" {
  ribbons = Ribbons { width: 2.0 / 3.0, gap: 0.1, pieces: [stick(0, 5.0, 0), stick(0, 7.0, 1)] }
  outline = "M125.0,125.0C375.0,125.0 625.0,125.0 875.0,125.0M125.0,375.0C375.0,375.0 625.0,375.0 875.0,375.0"
  expect svg(ribbons, Paint { colors: [0xffd700], edge: 0, background: 0xfffff0 }) == """
    <svg xmlns="http://www.w3.org/2000/svg" width="1000.0" height="500.0" viewBox="0 0 1000.0 500.0">
    <rect width="100%" height="100%" fill="#fffff0"/>
    <path d="{outline}" fill="none" stroke="#000000" stroke-width="83.3"/>
    <path d="{outline}" fill="none" stroke="#ffd700" stroke-width="60.0"/>
    </svg>
    """
}

test "colors repeat, and only a closed piece is closed" {
  pieces: List<Piece> = [stick(0, 0.0, 0), stick(1, 1.0, none), stick(2, 2.0, 1)]
  picture = svg(Ribbons { width: 0.5, gap: 0.1, pieces }, Paint { colors: [0xff0000, 0x0000ff] })
  expect picture.count("#ff0000") == 2 and picture.count("#0000ff") == 1 and picture.count("Z") == 2
}

test "a thin ribbon is written with enough digits to see" {
  picture = svg(Ribbons { width: 6e-7, gap: 1e-7, pieces: [stick(0, 0.0, 0)] }, Paint {})
  expect picture.contains("stroke-width=\"0.0001000\"")
}

test "no ribbons make an empty picture" {
  picture = svg(Ribbons { width: 1.0, gap: 0.25, pieces: [] }, Paint {})
  expect picture.contains("viewBox=\"0 0 1000.0 1000.0\"") and not picture.contains("<path")
}
