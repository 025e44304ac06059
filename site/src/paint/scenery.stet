// All that stands still behind the tree: the sky, the hills, the meadow and the lane.
import browser
import random { Rng }
import ../camera { Camera }
import ../dice { between, jitter }
import ../plane { Vector, xy }
import ./brush { Pen, disc, oval }

// A ridge rolls by up to `roll` around its `height`, and has trees of `tree_size` along it.
table Ridge | height: F64 | roll: F64 | color: Str | tree_size: F64 | tree_color: Str {
  far       | 1.75        | 0.3       | "#d3d3b4"  | 0.0            | ""
  middle    | 1.2         | 0.22      | "#b9c596"  | 0.11           | "#a0b488"
  near      | 0.68        | 0.1       | "#a5b86f"  | 0.23           | "#86a262"
}

pub fn paint(pen: Pen, camera: Camera, seed: Int) {
  var rng = random.stream(seed, 1)
  (low, high) = (camera.bottom_left(), camera.top_right())
  brush.begin(pen, camera)
  paint_sky(pen, low, high)
  paint_clouds(pen, edit rng, high)
  for ridge in Ridge.all { paint_ridge(pen, edit rng, ridge, high.x) }
  paint_meadow(pen, low, high)
  paint_lane(pen, edit rng, high.x)
  for _ in 0..14 {
    center = xy(0.5 + jitter(edit rng, 2.3), -0.1 + jitter(edit rng, 0.16))
    oval(pen, "rgb(45 70 35 / 0.06)", center, between(edit rng, 0.6, 1.3), 0.11)
  }

  paint_grass(pen, edit rng, high.x, 0.3, -0.22)
  paint_grass(pen, edit rng, high.x, -0.68, low.y)
}

fn paint_sky(pen: Pen, low: Vector, high: Vector) {
  sky = pen.create_linear_gradient(0, 1.0, 0, max(high.y, 6.0))
  for (stop, color) in [(0.0, "#ffdfa8"), (0.3, "#fbeccb"), (0.65, "#cfe4df"), (1.0, "#9cc8dc")] {
    sky.add_color_stop(stop, color)
  }

  pen.fill_style = sky
  pen.fill_rect(low.x, 0, high.x - low.x, high.y)

  sun = xy(-min(high.x * 0.78, 4.5), 2.15)
  glow = pen.create_radial_gradient(sun.x, sun.y, 0.3, sun.x, sun.y, 3.0)
  glow.add_color_stop(0, "rgb(255 232 165 / 0.9)")
  glow.add_color_stop(1, "rgb(255 240 200 / 0)")
  pen.fill_style = glow
  pen.fill_rect(low.x, 0, high.x - low.x, high.y)
  disc(pen, "#fffae4", sun, 0.34)
}

fn paint_clouds(pen: Pen, edit rng: Rng, high: Vector) {
  for x in spaced(high.x, 2.3) {
    middle = xy(x + jitter(edit rng, 0.7), between(edit rng, 3.4, high.y - 0.3))
    pen.fill_style = "rgb(255 253 245 / 0.6)"
    pen.begin_path()
    for (lift, width) in [(0.0, 1.5), (0.13, 0.95), (0.25, 0.45)] {
      left = middle.x - width / 2.0 + jitter(edit rng, 0.15)
      pen.round_rect(left, middle.y + lift, width, 0.2, [0.1])
    }

    pen.fill()
  }
}

fn paint_ridge(pen: Pen, edit rng: Rng, ridge: Ridge, edge: F64) {
  phase = between(edit rng, 0.0, 100.0)
  crest = spaced(edge, 0.1).map(x => ridge.crest(x, phase))
  brush.polygon(pen, ridge.color, crest + [xy(edge + 1.0, 0.0), xy(-edge - 1.0, 0.0)])
  if ridge.tree_size == 0.0 { return }
  for x in spaced(edge, ridge.tree_size * 4.2) {
    foot = ridge.crest(x + jitter(edit rng, ridge.tree_size), phase) - xy(0.0, 0.05)
    if rng.chance(0.8) { paint_distant_tree(pen, edit rng, ridge, foot) }
  }
}

fn Ridge.crest(self, x: F64, phase: F64) -> Vector {
  xy(x, @height + @roll * (0.7 * (x * 0.6 + phase).sin() + 0.3 * (x * 1.45 + phase * 2.0).sin()))
}

fn paint_distant_tree(pen: Pen, edit rng: Rng, ridge: Ridge, foot: Vector) {
  size = ridge.tree_size * between(edit rng, 0.8, 1.15)
  crown = foot + xy(0.0, size * 1.5)
  brush.line(pen, ridge.tree_color, size * 0.2, [foot, crown])
  for lobe in [xy(-0.5, -0.15), xy(0.5, -0.15), xy(0.0, 0.3)] {
    disc(pen, ridge.tree_color, crown + lobe * size, size * between(edit rng, 0.62, 0.8))
  }

  for _ in 0..6 {
    apple = crown + xy(jitter(edit rng, 0.85), jitter(edit rng, 0.5)) * size
    disc(pen, "rgb(214 110 80 / 0.5)", apple, size * 0.08)
  }
}

fn paint_meadow(pen: Pen, low: Vector, high: Vector) {
  meadow = pen.create_linear_gradient(0, 0.5, 0, -1.2)
  meadow.add_color_stop(0, Ridge.near.color)
  meadow.add_color_stop(1, "#58853d")
  pen.fill_style = meadow
  pen.fill_rect(low.x, low.y, high.x - low.x, 0.5 - low.y)
}

fn paint_lane(pen: Pen, edit rng: Rng, edge: F64) {
  far_side = spaced(edge, 0.2).map(x => xy(x, -0.25 + 0.015 * (x * 2.3).sin()))
  near_side = spaced(edge, 0.2).map(x => xy(x, -0.62 + 0.02 * (x * 1.7 + 1.0).sin()))
  brush.polygon(pen, "#e0c590", far_side + near_side.reversed())
  for x in spaced(edge, 0.13) {
    pebble = xy(x, between(edit rng, -0.57, -0.3))
    oval(pen, "rgb(150 115 65 / 0.25)", pebble, between(edit rng, 0.012, 0.05), 0.009)
  }
}

// Scatters tufts and flowers between two heights on the ground.
fn paint_grass(pen: Pen, edit rng: Rng, edge: F64, far: F64, near: F64) {
  for x in spaced(edge, 0.025 / (far - near)) {
    root = xy(x, between(edit rng, near, far))
    height = between(edit rng, 0.6, 1.2) * min(0.07 - root.y * 0.06, 0.15)
    color = if rng.chance(0.5) { "rgb(58 100 44 / 0.45)" } else { "rgb(205 220 125 / 0.45)" }
    for lean in [-0.4, 0.05, 0.45] {
      brush.line(pen, color, 0.012, [root, root + xy(lean, 1.0) * height])
    }

    if rng.chance(0.1) { disc(pen, "#fffbe8", root + xy(0.0, height), 0.018) }
  }
}

// Positions a `gap` apart, from just beyond the left edge to just beyond the right.
fn spaced(edge: F64, gap: F64) -> List<F64> {
  each_way = (edge / gap).ceil().to_int_clamped(0, 2000)
  List.filled_by(2 * each_way + 1, i => F64(i - each_way) * gap)
}
