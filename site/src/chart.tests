// What the chart remembers of each tempo.
import random
import test_tabs { BrowserTab, css, wait }
import ./harvest { Harvest }
import ./harvest_steps { first_bough, ringing_rate, set_ringing, shake, take_hold, trunk }
import ./page_steps { caption, open_page, start_shaking, swing_percent }
import ./sway { tick }
import ./tempo { Notch, notch_near }
import ./tree { Ribbon }

fn number_in(tab: BrowserTab, target: Str, attribute: Str) -> F64 {
  tab.attribute(target, attribute)?.to_float() else panic("that attribute isn't a number")
}

test "a branch's rhythm shows on its meter, in its row and on the chart" with test_tabs {
  set_time_limit(120s)
  tab = open_page()
  expect tab.is_visible("0 of 5 rhythms found")
  start_shaking(tab, 74)
  wait(5s)
  expect tab.is_visible("1 of 5 rhythms found")
  expect tab.is_visible("You found White's rhythm: 74 a minute.")
  expect caption(tab).contains("White ")
  expect tab.texts(css("li.alone strong")) == ["White"]
    and tab.texts(css("li.alone .found")) == ["74"]
  expect swing_percent(tab, :white) > 40 and swing_percent(tab, :blue) < 25

  // The cursor is the chart's first rect, and the bar for notch 0 is its second.
  bar = css(".scale rect:nth-child(43)")
  expect number_in(tab, bar, "x") == 40.6 and number_in(tab, bar, "height") > 10.0
  expect tab.attribute(bar, "fill") == "#f7f5ee" and tab.count(css(".bar[height='0.6']")) == 96
}

test "the chart doesn't credit a shiver with the swing that's left over from a branch's rhythm" {
  var harvest = Harvest(1)
  take_hold(edit harvest, first_bough)
  _ = shake(edit harvest, 43, 6.0)
  _ = shake(edit harvest, 96, 6.0)
  expect harvest.ear.answers[43].swing > 2.0 and harvest.ear.answers[43].soloist == :white
  expect harvest.ear.answers[96].swing < 0.3 and harvest.ear.answers[96].soloist is none
}

// Lets the tree come to rest, and then finds the top speed that a tempo gives to any branch's tip.
fn top_speed_from_rest(take harvest: Harvest, notch: Notch, seconds: Int) -> F64 {
  var calm = harvest, most = 0.0
  calm.hand = none
  _ = calm.advance(15.0)
  take_hold(edit calm, trunk)
  for _ in 0..seconds * 120 {
    tips = Ribbon.all.map(ribbon => calm.curve_of(ribbon).point(1.0))
    _ = shake(edit calm, notch, tick)
    for i, ribbon in Ribbon.all {
      most = max(most, (calm.curve_of(ribbon).point(1.0) - tips[i]).length() / tick)
    }
  }

  most
}

test "whatever was swinging before, a tempo's bar shows what that tempo does to a tree at rest" {
  set_time_limit(120s)
  seed = each(1..=15)
  var rng = random.new(seed)
  for ribbon in Ribbon.all {
    var harvest = Harvest(seed)
    rhythm = notch_near(ringing_rate(harvest, ribbon))
    take_hold(edit harvest, trunk)
    if rng.chance(0.5) {
      set_ringing(edit harvest, ribbon)
    } else {
      _ = shake(edit harvest, rhythm, 6.0)
    }

    // Any tempo but those that would keep that branch going.
    notch: Notch = (rhythm + rng.between(10, 87)) % 97
    before = top_speed_from_rest(harvest, notch, 12)
    _ = shake(edit harvest, notch, 12.0)

    // Fruit that has fallen meanwhile changes what the tempo does.
    after = top_speed_from_rest(harvest, notch, 12)
    (least, most) = (min(before, after), max(before, after))

    // A bar is a running mean, which ripples. A full one is 3.3 meters a second.
    expect 0.8 * least - 0.1 < harvest.ear.answers[notch].swing < 1.4 * most + 0.3
  }
}
