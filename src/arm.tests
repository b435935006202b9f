import ./helpers { angle }

fn pose(angles: Str) -> Pose { angles.words().map(word => angle(word)) }

fn six_joints(min: Str, max: Str) -> Limits {
  List.filled_by(6, _ => Range { min: angle(min), max: angle(max) })
}

test "both ends of a range are within it" {
  expect joints_out_of_limits(pose("-170 120 0 -170.0 1.2e2 -0"), six_joints("-170", "120")) == []
  expect joints_out_of_limits(pose("5 5 5 5 5 5"), six_joints("5", "5")) == []
}

test "each joint outside its range is listed" {
  limits = six_joints("-170", "120")
  expect joints_out_of_limits(pose("-170.001 0 0 0 0 120.00000000000000001"), limits) == [0, 5]
  expect joints_out_of_limits(pose("0 0 360 0 0 0"), limits) == [2]
}

test "a wrist is flagged up to the tolerance, on either side of zero" {
  expect is_near_singularity(pose("9 9 9 9 {each("2.5", "-2.5", "0", "1e-9")} 9"), angle("2.5"))
  expect not is_near_singularity(pose("0 0 0 0 {each("2.501", "-2.501", "360")} 0"), angle("2.5"))
}

test "a tolerance of zero flags only a straight wrist" {
  expect is_near_singularity(pose("9 9 9 9 -0.0"), angle("0"))
  expect not is_near_singularity(pose("0 0 0 0 1e-400"), angle("0"))
}
