// The steps and the questions that tests of the page share. Points are in the orchard's meters.
import json
import test_tabs { BrowserTab, TestColor, becomes_true, css, open_blank_tab, wait }
import ./camera { Camera }
import ./grow
import ./harvest_steps { on_branch }
import ./orchard { Best, Records }
import ./plane { Vector, xy }
import ./tempo { notch_near }
import ./tree { Ribbon }

// The window has few frames a second, which makes a long wait quick.
pub fn open_window(
  width: Int,
  height: Int,
  address: Str = "/",
  has_touch: Bool = false,
) -> BrowserTab {
  tab = open_blank_tab()
  if has_touch { tab.add_touch_screen() }
  tab.resize(width, height)
  tab.set_frame_rate(10)
  tab.visit(address)
  tab
}

// Opens the page, and waits until it's painted.
pub fn open_page(address: Str = "/") -> BrowserTab {
  tab = open_window(960, 600, address: address)
  wait(200ms)
  tab
}

// Opens the page in a window that's quicker to paint.
pub fn open_small(address: Str = "/") -> BrowserTab {
  tab = open_page(address: address)
  tab.resize(640, 400)
  tab
}

pub fn open_round(address: Str = "/") -> BrowserTab {
  tab = open_small(address: address)
  tab.click("Take orders")
  tab
}

pub fn picture() -> Text { css("#tree") }

pub fn pixel_of(tab: BrowserTab, point: Vector) -> Vector {
  box = tab.bounding_box(picture())
  Camera { width: box.width, height: box.height }.to_pixel(point)
}

pub fn point_at(tab: BrowserTab, point: Vector) {
  pixel = pixel_of(tab, point)
  tab.point_at(picture(), pixel.x, pixel.y)
}

// Presses on the picture, and doesn't let go.
pub fn hold_at(tab: BrowserTab, point: Vector) {
  point_at(tab, point)
  tab.pointer_down()
}

pub fn is_held(tab: BrowserTab) -> Bool { tab.count(css("#tree.held")) == 1 }

// Grips a branch of the first tree, and leaves that grip for the steady hand.
pub fn grip_branch(tab: BrowserTab, ribbon: Ribbon) {
  tree = grow.from_seed(1)
  hold_at(tab, tree.point(on_branch(tree, ribbon, 0.7)))
  tab.pointer_up()
}

pub fn color_at(tab: BrowserTab, point: Vector) -> TestColor {
  pixel = pixel_of(tab, point)
  tab.color_at(picture(), pixel.x, pixel.y)
}

pub fn has_color_of(tab: BrowserTab, point: Vector, ribbon: Ribbon) -> Bool {
  color = color_at(tab, point)
  "#{color.r.hex(2)}{color.g.hex(2)}{color.b.hex(2)}" == "{ribbon.color}"
}

// Where Next bough puts the hand on each of the first tree's boughs.
pub fn bough_grips() -> List<Vector> {
  grow.from_seed(1).limbs.filter(limb => limb.rank == :bough).map(bough => bough.curve.point(0.7))
}

// Whether the white ring that invites a grab is drawn round each of these points.
pub fn rings_at(tab: BrowserTab, points: [Vector]) -> List<Bool> {
  points.map(point => {
    color = color_at(tab, point + xy(0.0, 0.16))
    min(color.r, color.b) > 220
  })
}

pub fn hold_key(tab: BrowserTab, key: Str, repeats: Int) {
  tab.key_down(key)
  for _ in 0..repeats { tab.key_repeat(key) }
  tab.key_up(key)
}

pub fn set_tempo(tab: BrowserTab, per_minute: Int) {
  tab.type("Tempo", "{notch_near(F64(per_minute) / 60.0)}")
}

pub fn start_shaking(tab: BrowserTab, per_minute: Int) {
  set_tempo(tab, per_minute)
  tab.click("Shake for me")
}

// Lets Shake for me run for ten seconds and rests for three, unless a summary appears.
pub fn finish_shaking(tab: BrowserTab) {
  if becomes_true(10s, () => tab.count(css("dialog")) > 0) { return }
  tab.click("Stop shaking")
  wait(3s)
}

pub fn shake_at(tab: BrowserTab, per_minute: Int) {
  start_shaking(tab, per_minute)
  finish_shaking(tab)
}

// Finds Blue's rhythm, and regrows the tree.
pub fn scout_blue(tab: BrowserTab) {
  shake_at(tab, 93)
  tab.click("Regrow")
}

// Shakes at these tempos, and returns the moment that the last of them has ended the round.
pub fn end_round(tab: BrowserTab, tempos: [Int; 3], stars: Int) {
  for tempo in tempos[..2] { shake_at(tab, tempo) }
  start_shaking(tab, tempos[2])
  expect becomes_true(10s, () => slip(tab) == ["The round is over {stars} of 9 stars"])
}

// The hanging, falling and gathered apples, and the whole crop.
pub fn counts(tab: BrowserTab) -> List<Int> {
  tab.texts(css(".sum dd")).map(text => text.to_int() else panic("a count isn't a number"))
}

// The counts of a tree that has all its apples.
pub fn full_crop(seed: Int) -> List<Int> {
  size = grow.from_seed(seed).fruit.size
  [size, 0, 0, size]
}

pub fn in_basket(tab: BrowserTab) -> Int {
  tab.texts(css(".landings"))[0].cut(' ').0.to_int() else panic("the count isn't a number")
}

pub fn caption(tab: BrowserTab) -> Text { tab.texts(css(".caption"))[0] }

pub fn slip(tab: BrowserTab) -> List<Text> { tab.texts(css(".slip")) }

// The shakes a minute that the page reads.
pub fn tempo_shown(tab: BrowserTab) -> Int {
  [text] = tab.texts(css(".tempo")) else panic("there isn't just one tempo")
  text.strip_suffix(" shakes a minute")?.to_int() else panic("the tempo isn't a number")
}

// Each branch in the list that has a tempo, as in "Blue 93".
pub fn found_tempos(tab: BrowserTab) -> List<Text> {
  names = tab.texts(css(".branches li:has(.found) strong"))
  figures = tab.texts(css(".branches .found"))
  List.filled_by(names.size, i => "{names[i]} {figures[i]}")
}

pub fn has_no_rhythms(tab: BrowserTab) -> Bool {
  tab.is_visible("0 of 5 rhythms found") and found_tempos(tab) == []
}

// How full a branch's meter is.
pub fn swing_percent(tab: BrowserTab, ribbon: Ribbon) -> Int {
  percent = tab.attribute(css("[aria-label='{ribbon.label} swing']"), "aria-valuenow")?.to_int()
  percent else panic("the meter has no figure")
}

pub fn is_chart_empty(tab: BrowserTab) -> Bool {
  tab.count(css(".bar[height='0.6'][fill='#66806b']")) == 97
}

pub fn dialog_titles(tab: BrowserTab) -> List<Text> { tab.texts(css("dialog h2")) }

// A round's summary: the lines for the three orders, their stars, and then the total and the best.
pub fn round_summary(tab: BrowserTab) -> List<List<Text>> {
  expect dialog_titles(tab) == ["The round is over"]
  stars = List.filled_by(3, i => {
    marks = ".round li:nth-child({i + 1}) .stars"
    "{tab.count(css("{marks} .earned"))}: {tab.name_of(css(marks))}"
  })

  [tab.texts(css(".round li :is(p, small)")), stars, tab.texts(css(".round dd"))]
}

// A tree's button in the orchard, whose whole name has its record too.
pub fn tree_named(name: Str) -> Text { css(".trees button", showing: name) }

pub fn walk_to(tab: BrowserTab, name: Str) {
  tab.click("Orchard")
  tab.click(tree_named(name))
}

// Saves records, as another tab would.
pub fn store_records(tab: BrowserTab, take bests: List<Best>) {
  tab.store(:local, "orchard", json.encode(Records { bests }))
}

// Each tree's apples and rhythms, as the orchard lists them.
pub fn records_in_orchard(tab: BrowserTab) -> List<Text> { read_orchard(tab, ".trees small") }

// The orchard's total, and then the stars at each tree that has any.
pub fn stars_in_orchard(tab: BrowserTab) -> List<Text> { read_orchard(tab, ".orchard .stars") }

fn read_orchard(tab: BrowserTab, selector: Str) -> List<Text> {
  tab.click("Orchard")
  texts = tab.texts(css(selector))
  tab.click("Close")
  texts
}
