import system { FakeLog, FakeStdout }

test "the demo draws all three pictures" {
  var stdout = FakeStdout.new()
  code = with Console = edit stdout, Log = FakeLog.new() { main() }
  expect code == 0
  picture = stdout.out.utf8_lossy()
  expect picture.starts_with("<svg") and picture.count("<g ") == 3 and not picture.contains("NaN")
}

test "the B has a slope for each of its edges, and one flat top with two holes" {
  shapes = beveled_letter()
  expect shapes.size == 16 + 11 + 11 + 1
  expect shapes[shapes.size - 1].text().count("Z") == 3
}

test "the B's slopes stop where its top begins" {
  shapes = beveled_letter().map(shape => shape.text())
  expect shapes[0].contains("-7.000,16.000 -7.000,-2.000 -6.100,-1.100 -6.100,15.100'")
  expect shapes[shapes.size - 1].contains("M-6.100,15.100 -6.100,-1.100 ")
}

test "the house has a slope for each wall, and shows two of its courtyard's walls" {
  (slopes, outer_walls, courtyard_walls) = (10 + 4, 7, 2)
  expect house().size == slopes + outer_walls + courtyard_walls
}
