// The arm's limits, and the two rules that a pose is checked against.
import ./angle { Angle }
import ./number { Number }

// The joint that straightens the wrist at zero. Joints are numbered from 1.
pub const wrist_joint = 5

// Both ends are within the range.
pub data Range { min: Angle, max: Angle }

// The range of each joint, beginning with joint 1.
pub type Limits = List<Range> where it.size >= wrist_joint

// The angle of each joint, beginning with joint 1.
pub type Pose = List<Angle> where it.size >= wrist_joint

pub type Tolerance = Angle where not it.is_negative()

// The spec's two rules, on exact numbers.
pub spec fn is_outside(angle: Number, range: Range) -> Bool {
  not range.min.value().is_at_most(angle) or not angle.is_at_most(range.max.value())
}

pub spec fn is_singular(joint_5: Number, tolerance: Tolerance) -> Bool {
  joint_5.abs().is_at_most(tolerance.value())
}

// Whether a joint with this index breaks neither rule at this angle.
pub spec fn is_sound(angle: Number, joint: Int, limits: Limits, tolerance: Tolerance) -> Bool {
  0 <= joint < limits.size
    and not is_outside(angle, limits[joint])
    and not (joint == 4 and is_singular(angle, tolerance))
}

// Returns the index of each joint that lies outside its range.
pub fn joints_out_of_limits(pose: Pose, limits: Limits) -> List<Size> {
  require pose.size == limits.size

  // Each joint that's outside its range is listed, and nothing else is.
  claim every joint in 0..pose.size {
    result.has(joint) == is_outside(pose[joint].value(), limits[joint])
  }

  claim every joint in result { joint < pose.size }

  // They're listed once each, in order.
  claim every i in 1..result.size { result[i - 1] < result[i] }

  var joints = List<Size>()
  for joint, range in limits {
    if not (range.min.is_at_most(pose[joint]) and pose[joint].is_at_most(range.max)) {
      joints.push(joint)
    }
  }

  joints
}

pub fn wrist_angle(pose: Pose) -> read Angle { pose[wrist_joint - 1] }

pub fn is_near_singularity(pose: Pose, tolerance: Tolerance) -> Bool {
  claim result == is_singular(pose[4].value(), tolerance)

  // That's the same as -tolerance <= j5 <= tolerance.
  claim result
    == (tolerance.value().negated().is_at_most(pose[4].value()) and pose[4].is_at_most(tolerance))

  // A wrist that's exactly straight is flagged, however small the tolerance.
  claim if pose[4].value().units == 0 { result }

  wrist_angle(pose).is_no_larger_than(tolerance)
}
