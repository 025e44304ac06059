import math { tau }
import ./plane { xy }

expect alone_among([0.3, 2.0, 1.13]) == 1
expect alone_among([0.3, 2.0, 1.14]) is none
expect alone_among([2.0, 2.0]) is none
expect alone_among([0.0, 0.7, 0.0]) is none
expect alone_among([0.0, 0.7, 0.0], least_swing: 0.4) == 1
expect alone_among([]) is none

const at_pinks_rhythm = Shake { notch: 34, held: none, rhythms: [70, 70, 34, 50, 60] }

fn quiet_ear() -> Ear { Ear([plane.zero; 5]) }

// Swings just the pink branch, with a peak speed of 2 m/s, and returns the rhythms that are found.
fn swing_pink(edit ear: Ear, seconds: Int, shake: Shake?) -> List<Ribbon> {
  var finds = List<Ribbon>(), tips = [plane.zero; 5]
  for step in 1..=seconds * 120 {
    tips[Int(Ribbon.pink)] = xy(2.0 / tau * (tau * F64(step) * tick).sin(), 0.0)
    if ear.listen(tips, shake) is some(ribbon) { finds.push(ribbon) }
  }

  finds
}

test "a rhythm is found once, and its answer is noted at its own notch alone" {
  var ear = quiet_ear()
  expect swing_pink(edit ear, 9, at_pinks_rhythm) == [:pink]
  expect ear.found.has(:pink) and ear.answers[34].soloist == :pink
  expect ear.answers[34].swing.is_near(2.0, 0.2)
  expect ear.answers.count(answer => answer != Answer {}) == 1
}

test "a branch that's held, or left to ring, swings alone without its rhythm being found" {
  var ear = quiet_ear()
  expect swing_pink(edit ear, 9, each(some(Shake { ..at_pinks_rhythm, held: :pink }), none)) == []
  expect ear.soloist == :pink
}

test "a new rhythm gets no credit for a swing that's left over from the last" {
  var ear = quiet_ear()
  _ = swing_pink(edit ear, 5, at_pinks_rhythm)
  _ = swing_pink(edit ear, 1, Shake { ..at_pinks_rhythm, notch: 60 })
  expect ear.answers[60] == Answer {}
}

test "four apples in a row find a rhythm too, unless their branch is the one that's held" {
  var ear = quiet_ear()
  shake = Shake { ..at_pinks_rhythm, notch: 70, held: :gold }
  for ribbon in [
    Ribbon.blue,
    :blue,
    :blue,
    :pink,
    :blue,
    :blue,
    :blue,
    :gold,
    :gold,
    :gold,
    :gold,
  ] {
    expect ear.note_drop(ribbon, shake) is none
  }

  expect ear.note_drop(:blue, none) is none
  expect ear.note_drop(:blue, shake) == :blue and ear.found.has(:blue)
  expect ear.note_drop(:blue, shake) is none
}

test "a tempo passes for a branch's rhythm up to six notches either side of it, and no further" {
  (own, is_found) = each((27, false), (28, true), (40, true), (41, false))
  shake = Shake { notch: 34, held: none, rhythms: List.filled(5, own) }
  var ear = quiet_ear()
  _ = swing_pink(edit ear, 9, shake)
  for _ in 0..4 { _ = ear.note_drop(:blue, shake) }
  expect ear.found.has(:pink) == is_found and ear.found.has(:blue) == is_found
}
