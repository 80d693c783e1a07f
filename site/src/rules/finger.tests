// Each hole is 100 pixels wide, and hole 3's B flat runs from 186 to 220.
fn at(x: F64, y: F64) -> Spot { Spot { x, y, width: 1000.0 } }

fn after(path: [(F64, F64)]) -> Pose {
  var finger = Finger(Harp {}, 1, at(path[0].0, path[0].1), :blow)
  for (x, y) in path[1..] { finger.move_to(at(x, y)) }

  finger.pose(Harp {})
}

test "in any tuning, pressing the middle of a rung plays its note" (
  tuned: Harp,
  number: HoleNumber,
  last_breath: Breath,
) {
  height = pose.rung_height(tuned)
  for i, rung in chart.ladder(tuned, number) {
    spot = at(100.0 * F64(number) - 50.0, F64(pose.chart_top + i * height + height / 2))
    finger = Finger(tuned, 1, spot, last_breath)
    tones = mouth.tones(tuned, finger.pose(tuned).mouth(), finger.breath, finger.pose(tuned).pull)
    expect tones == [Tone { hole: number, breath: rung.breath, pitch: rung.note * 100 }]
  }
}

test "a press stays in tune until it has gone more than four pixels, in any direction" {
  moves = [(0.0, -4.0), (4.0, 0.0), (2.8, -2.8), (0.0, -4.1), (4.1, 0.0), (3.0, -3.0)]
  expect moves.map(((x, y)) => after([(250.0, 188.0), (250.0 + x, 188.0 + y)]).pull)
    == [100, 100, 100, 32, 60, 44]
}

test "the four pixels are counted from where it went down, and coming back doesn't undo them" {
  expect after([(250.0, 188.0), (253.0, 188.0), (247.0, 188.0)]).pull == 100
  expect after([(250.0, 188.0), (253.0, 188.0), (256.0, 188.0)]).pull == 60
  expect after([(250.0, 188.0), (256.0, 188.0), (250.0, 188.0)]).pull == 60
}

test "a wobble doesn't change the hole of a rung, though it does off the chart" {
  expect after([(299.0, 188.0), (302.0, 188.0)]).mouth().first == 3
  expect after([(299.0, 100.0), (302.0, 100.0)]).mouth().first == 4
}

test "on a surface that's drawn shorter, a wobble is still four of the screen's pixels" {
  spot = Spot { ..at(250.0, 165.0), scale: 0.875 }
  var finger = Finger(Harp {}, 1, spot, :blow)
  finger.move_to(Spot { ..spot, y: 161.0 })
  expect finger.pose(Harp {}).pull == 100
  finger.move_to(Spot { ..spot, y: 160.9 })
  expect finger.pose(Harp {}).pull == 32
}
