// One of the cyclist's orders, and the stars that it earns.
import ./tree { Ribbon }

pub const most_stars = 3
pub type OrderStars = Int where 0 <= it <= most_stars

// `was_held` is whether any apple that it counted came off while the hand held this branch.
pub data Order {
  ribbon: Ribbon,
  asked: Int,
  count: Int = 0,
  strays: Int = 0,
  was_held: Bool = false,
}

pub fn Order.is_filled(self) -> Bool { @count >= @asked }

// What became of an order that has closed.
pub fn Order.result(self) -> Str {
  if @is_filled() { "filled" } else { "missed" }
}

// A sentence for each reason that an order which has closed lost a star.
pub fn Order.losses(self) -> List<Text> {
  name = @ribbon.label
  if not @is_filled() { return ["Too few of {name}'s apples were left to fill it."] }

  var losses = List<Text>()
  if @strays > 0 {
    losses.push("{@strays.with_noun("stray", "strays")} cost a star.")
  }

  if @was_held { losses.push("Holding {name} itself cost a star.") }
  losses
}

pub fn Order.stars(self) -> OrderStars {
  claim (result == 0) == (@count < @asked)
  claim (result == 1) == (@count >= @asked and @strays != 0 and @was_held)
  claim (result == 3) == (@count >= @asked and @strays == 0 and not @was_held)

  if not @is_filled() { return 0 }
  1 + (if @strays == 0 { 1 } else { 0 }) + (if @was_held { 0 } else { 1 })
}
