const filled = Order { ribbon: :gold, asked: 6, count: 6 }

expect filled.losses() == []

expect Order { ..filled, strays: 1, was_held: true }.losses()
  == ["1 stray cost a star.", "Holding Gold itself cost a star."]

expect Order { ..filled, count: 5, strays: 2 }.losses()
  == ["Too few of Gold's apples were left to fill it."]
