import ./test_panels { test_panel }

test "conflicts that are close together share a marker, which counts them all" {
  conflicts =
    List.filled_by(9, n => Conflict { sequence: n, time: 999 + n, id: "a", kind: :overfill })
  markers = draw(test_panel, conflicts).into_text()
  expect markers.count("<path") == 1 and markers.contains("and 3 more")
  expect markers.contains("message 1 at 00:00:00.000001 fills more than is waiting")
}
