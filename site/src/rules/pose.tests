import ./drums { Stroke }
import ./weave { Piece }

const duo = Piece { circle: [:bass, :conga], beats: 12, beat_ms: 1000 }

test "a drummer counts up to their number, and strikes on it" {
  poses = List.filled_by(8, beat => pose_at(duo.whole(), :conga, beat * 1000))
  expect poses.map(pose => pose.counted) == [0, 1, 2, 3, 1, 2, 3, 1]
  expect poses.map(pose => pose.flash) == [0.0, 0.0, 0.0, 1.0, 0.0, 0.0, 1.0, 0.0]
}

test "nobody counts on once a passage is over" {
  expect pose_at(duo.first_stroke(:bass), :conga, 3000) == Pose { counted: 2 }
}

test "the hands take turns" {
  (first, second) = (pose_at(duo.whole(), :conga, 2870), pose_at(duo.whole(), :conga, 5870))
  expect first.right > 0.9 and first.left == 0.0
  expect second.left > 0.9 and second.right == 0.0
}

test "at a hole, only the one who skips throws up their hands" {
  passage = duo.whole(hole: Stroke { drum: :conga, beat: 6 })
  expect pose_at(passage, :conga, 6000) == Pose { left: 1.0, right: 1.0, counted: 3 }
  expect pose_at(passage, :conga, 6350).flash == 0.0
  expect pose_at(passage, :bass, 6000) == Pose { flash: 1.0, counted: 2 }
}
