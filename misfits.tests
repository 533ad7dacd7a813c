import ./geometry { Point }
import ./goal { Label }

fn sized(width: Size, height: Size, reach: Int? = none) -> Request {
  :nearest(Label { anchor: Point(0, 0), size: Dimensions(width, height) }, reach)
}

test "a size that fit nowhere rules out just those that are as wide and as tall" {
  var misfits = Misfits()
  misfits.note_failure(sized(20, 10), 9)
  expect misfits.rules_out(each(sized(20, 10), sized(21, 11), sized(20, 10, reach: 5)))
  expect not misfits.rules_out(each(sized(19, 99), sized(99, 9)))
}

test "a request that failed only in one place rules nothing out" {
  var misfits = Misfits()
  misfits.note_failure(each(sized(20, 10, reach: 5), :holding(Rect(0, 0, 20, 10))), 9)
  expect not misfits.rules_out(sized(20, 10))
}

test "a full list takes a new size only in place of a larger one" {
  var misfits = Misfits()
  for (width, height) in [(20, 10), (10, 20), (15, 10)] {
    misfits.note_failure(sized(width, height), 1)
  }

  expect misfits.sizes == [Dimensions(15, 10)]
}
