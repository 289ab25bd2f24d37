import ../tests/helpers/basics { at }

const far = max_coordinate

expect Point.of(far, -far) == at(far, -far)
expect Point.of(far + 1, 0) is none and Point.of(0, Int.min_value()) is none

test "a turn that's too slight for floats is still seen" {
  expect twice_area(at(-far, -far), at(far, far - 1), at(far - 1, far - 2)) == -1
  expect twice_area(at(-far, -far), at(far, far), at(far - 1, far - 1)) == 0
}

test "the largest circle tells inside from on and outside" {
  (a, b, c) = (at(-far, -far), at(far - 1, -far), at(far - 1, far - 1))
  expect circle_depth(a, b, c, at(-far, far - 2)) > 0
  expect circle_depth(a, b, c, at(-far, far - 1)) == 0
  expect circle_depth(a, b, c, at(-far, far)) < 0
}

test "a square keeps the diagonal from its least corner" {
  expect not should_flip(at(0, 0), at(1, 1), at(0, 1), at(1, 0))
  expect should_flip(at(1, 0), at(0, 1), at(0, 0), at(1, 1))
}

test "segments cross only by passing through each other" {
  (a, b) = (at(0, 0), at(4, 0))
  expect segments_cross(a, b, at(2, -1), at(2, 1))
  expect not segments_cross(a, b, at(2, 0), at(2, 1))
  expect not segments_cross(a, b, at(4, -1), at(4, 1))
  expect not segments_cross(a, b, at(2, 0), at(6, 0))
  expect not segments_cross(a, b, at(2, 0), at(2, 0))
}
