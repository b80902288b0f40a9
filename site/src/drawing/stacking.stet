import ../rules/survey { PlacedJoint }

// The order to draw joints' marks in, so that an accident's is on top wherever they overlap.
pub fn bottom_to_top(joints: [PlacedJoint]) -> List<PlacedJoint> {
  claim is_permutation(result, joints)
  claim every over in 0..result.size {
    every under in 0..over {
      if result[under].joint.verdict == :accident { result[over].joint.verdict == :accident }
    }
  }

  joints.sorted_by(it => it.joint.verdict == :accident)
}
