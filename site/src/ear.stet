// Listens to how the branches answer the hand, and remembers what each rhythm did.
import ./plane { Vector, mix }
import ./sway { tick }
import ./tempo { Meter, Notch, notch_near, top_notch }
import ./tree { Ribbon }

// A branch's swing is the peak speed of its tip, in meters a second.
pub const lively_swing = 0.8
pub const full_swing = 3.3

// A branch has a rival if another has even this share of its swing.
const rival_share = 0.57

// The branch that swings alone: it has at least `least_swing`, and no rival.
pub fn alone_among(swings: [F64], least_swing: F64 = lively_swing) -> Size? {
  claim if result is some(one) {
    one < swings.size
      and swings[one] >= least_swing
      and every other, swing in swings { other == one or not (swing >= swings[one] * rival_share) }
  }

  for one, swing in swings {
    if swing >= least_swing and not has_rival(swings, one) { return one }
  }

  none
}

fn has_rival(swings: [F64], one: Size) -> Bool {
  for other, swing in swings {
    if other != one and swing >= swings[one] * rival_share { return true }
  }

  false
}

// A branch's rhythm is found once it has swung alone for this long, or has been the only one to
// shed this many apples in a row. A quick branch can lose its fruit before it swings far.
const seconds_to_find = 0.8
const apples_to_find = 4

// A tempo passes for a branch's rhythm within this many notches. The branches are about 7 apart.
const rhythm_slack = 6

// A tip is in time with the hand if its own tempo is at most this many notches off. That's under
// half the way to the next branch's rhythm, so one that still rings at that isn't counted.
const timing_slack = 3

// The tree has settled to a new tempo once `recent_notch` is under this many notches from it. So a
// nudge of the slider, or a hand that wavers, loses no time, but a jump to another rhythm does.
const settling_slack = 3.0

// The hand's rhythm, and the branch that it's holding, if it isn't on the trunk or a bough.
// `rhythms` has each branch's own, with the fruit that it has now.
pub data Shake { notch: Notch, held: Ribbon?, rhythms: List<Notch> }

// A branch can also swing alone from a pluck, a jerk or an earlier tempo. And one that's held will
// swing to almost anything. None of those says anything of its own rhythm.
pub fn Shake.suits(self, ribbon: Ribbon) -> Bool {
  @held != ribbon and (@notch - @rhythms[Int(ribbon)]).abs() <= rhythm_slack
}

// The widest swing that a rhythm has brought about, and the branch that swung alone to it.
pub data Answer { swing: F64 = 0.0, soloist: Ribbon? = none }

// `meter` times the strokes of the tip's velocity, which shows even a small swing.
type Tip {
  point: Vector,
  mean_squared_speed: F64 = 0.0,
  meter: Meter = Meter(),
  is_bare: Bool = false,
}

fn Tip.swing(self) -> F64 { (2.0 * @mean_squared_speed).sqrt() }

// A branch that's still ringing from an earlier tempo, or from a pluck, keeps its own time.
fn Tip.keeps_time_with(self, notch: Notch) -> Bool {
  @meter.rate() is some(rate) and (notch_near(rate) - notch).abs() <= timing_slack
}

pub type Ear {
  pub readonly soloist: Ribbon? = none,
  // One for each notch of the scale.
  pub readonly answers: List<Answer>,
  // The branches whose rhythms have been found.
  pub readonly found: Set<Ribbon> = Set(),
  tips: List<Tip>,
  solo_seconds: F64 = 0.0,
  last_to_shed: Ribbon? = none,
  apples_in_a_row: Int = 0,
  // This trails the hand's notch by about as long as the tree takes to answer.
  recent_notch: F64 = 0.0,
}
  claim every method except [listen, note_drop, find] { identical(@found, old @found) }
  claim every method { knows_all_of(self, old self) }

// Whether `ear` has every rhythm that `other` has found.
pub spec fn knows_all_of(ear: Ear, other: Ear) -> Bool {
  every ribbon in other.found { ear.found.has(ribbon) }
}

// Whether the two differ in nothing but the rhythms that they've found.
pub spec fn hears_alike(ear: Ear, other: Ear) -> Bool {
  identical(Ear { ..ear, found: other.found }, other)
}

// Whether every rhythm in `now` was already found, or is found by a hand that's on another limb,
// at a tempo within six notches of that branch's own.
spec fn are_earned(was: Set<Ribbon>, now: Set<Ribbon>, shake: Shake?) -> Bool {
  every ribbon in now {
    was.has(ribbon)
      or (shake is some(hand)
        and hand.held != ribbon
        and Int(ribbon) < hand.rhythms.size
        and hand.notch - 6 <= hand.rhythms[Int(ribbon)] <= hand.notch + 6)
  }
}

pub fn Ear.new(tips: [Vector]) -> Ear {
  Ear { answers: List.filled(top_notch + 1, Answer {}), tips: tips.map(point => Tip { point }) }
}

// Of all that an earlier ear heard, this takes over just the rhythms that it found.
pub fn Ear.remembering(take self, earlier: Ear) -> Ear { Ear { ..self, found: earlier.found } }

pub fn Ear.swings(self) -> List<F64> { @tips.map(tip => tip.swing()) }

pub fn Ear.note_bare(edit self, ribbon: Ribbon) { @tips[Int(ribbon)].is_bare = true }

// Takes the branches' tips in the next tick, and returns any branch whose rhythm that has found.
pub fn Ear.listen(edit self, points: [Vector], shake: Shake?) -> Ribbon? {
  claim are_earned(old @found, @found, shake)
  claim if result is some(news) { @found.has(news) and not (old @found).has(news) }

  @follow(points)
  some(hand) = shake else {
    @solo_seconds = 0.0
    return none
  }

  // Just after a change of rhythm, the tree is still answering the one before.
  @recent_notch = mix(@recent_notch, F64(hand.notch), tick / 0.7)
  is_settled = (@recent_notch - F64(hand.notch)).abs() < settling_slack
  if is_settled { @note_answer(hand.notch) }

  @solo_seconds = if is_settled and @soloist is some(ribbon) and hand.suits(ribbon) {
    @solo_seconds + tick
  } else {
    0.0
  }

  if @solo_seconds < seconds_to_find { return none }
  @find(try @soloist, hand)
}

// Takes the news that an apple was shaken off a branch, and returns it if that has found its
// rhythm.
pub fn Ear.note_drop(edit self, ribbon: Ribbon, shake: Shake?) -> Ribbon? {
  claim are_earned(old @found, @found, shake)
  claim if result is some(news) { @found.has(news) and not (old @found).has(news) }

  hand = try shake
  if hand.held == ribbon { return none }
  @apples_in_a_row = if @last_to_shed == ribbon { @apples_in_a_row + 1 } else { 1 }
  @last_to_shed = ribbon
  if @apples_in_a_row < apples_to_find { return none }
  @find(ribbon, hand)
}

fn Ear.find(edit self, ribbon: Ribbon, hand: Shake) -> Ribbon? {
  if @found.has(ribbon) or not hand.suits(ribbon) { return none }
  @found.add(ribbon)
  ribbon
}

fn Ear.follow(edit self, points: [Vector]) {
  for i, point in points {
    edit tip = @tips[i]
    velocity = (point - tip.point) / tick
    tip.mean_squared_speed = mix(tip.mean_squared_speed, velocity.length_squared(), tick / 0.5)
    tip.meter.observe(velocity)
    tip.point = point
  }

  // A bare branch has sped up toward the next one's rhythm, so it counts for less as a rival.
  discounted = @tips.map(tip => tip.swing() * (if tip.is_bare { 0.7 } else { 1.0 }))
  @soloist = (alone_among(discounted) else alone_among(@swings())).map(one => Ribbon.all[one])
}

fn Ear.note_answer(edit self, notch: Notch) {
  for i, tip in @tips {
    if not tip.keeps_time_with(notch) { continue }
    edit answer = @answers[notch]
    answer.swing = max(answer.swing, tip.swing())
    if @soloist == Ribbon.all[i] { answer.soloist = @soloist }
  }
}
