// Blocks have 10 samples, so there's sound at 0-19 and 30-39.
const findings: List<Finding> = [:sound(1), :sound(2), :empty, :sound(3), :unverified]

fn is_whole(start: Size, end: Size) -> Bool {
  is_complete(findings, 10, Marker { ball: "0.1", start, end })
}

test "a clip may touch silence, but one sample of it is too many" {
  expect is_whole(0, 20) and is_whole(30, 40) and is_whole(19, 20)
  expect not is_whole(0, 21) and not is_whole(29, 40)
}

test "sound at both ends isn't enough" { expect not is_whole(19, 31) }

test "unverified samples, and those past the end, aren't sound" {
  expect not is_whole(39, 41) and not is_whole(50, 51) and not is_whole(1 << 50, 1 << 56)
}
