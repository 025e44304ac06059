// The foliage. A few sprays are painted once, and then stamped onto the limbs in each frame.
import browser
import random { Rng }
import ../dice { between, jitter }
import ../litter { Leaf }
import ../plane { Vector, direction, xy }
import ../tree { Curve, Rank, Tree }
import ./brush { Pen }

// Each shoot has a clump of shaded leaves behind it, and each twig a sunlit sprig in front. A
// spray's picture is `width` by `height` meters, and its limb begins `foot` above the bottom.
// Stamping costs by the area, so those fit tightly.
pub table Layer | rank: Rank | leaves: Int | width: F64 | height: F64 | foot: F64 {
  shaded        | :shoot     | 62          | 1.0        | 1.04        | 0.04
  sunlit        | :twig      | 6           | 0.38       | 0.52        | 0.02
}

const variants = 7
const pixels_to_a_meter = 200.0

pub type Foliage { layer: Layer, sprays: List<HTMLCanvasElement> }

pub fn Foliage.new(layer: Layer) -> Foliage {
  var rng = random.new(Int(layer))
  Foliage { layer, sprays: List.filled_by(variants, _ => paint_spray(edit rng, layer)) }
}

pub fn Foliage.paint(self, pen: Pen, tree: Tree, curves: [Curve]) {
  (width, height) = (@layer.width, @layer.height)
  for i, limb in tree.limbs {
    if limb.rank != @layer.rank { continue }
    brush.placed(pen, curves[i].base, curves[i].heading_at(0.6), () => {
      pen.draw_image(@sprays[i % variants], -width / 2.0, -@layer.foot, width, height)
    })
  }
}

fn paint_spray(edit rng: Rng, layer: Layer) -> HTMLCanvasElement {
  canvas = document.create_element("canvas")
  canvas.width = layer.width * pixels_to_a_meter
  canvas.height = layer.height * pixels_to_a_meter
  pen = canvas.get_context("2d") else return canvas
  pen.scale(pixels_to_a_meter, pixels_to_a_meter)
  pen.translate(layer.width / 2.0, layer.foot)
  (hue, lightness) = if layer == :shaded { (126.0, 25.0) } else { (96.0, 39.0) }
  for i in 0..layer.leaves {
    (stalk, angle) = layer.leaf_place(i)
    brush.placed(pen, stalk, angle + jitter(edit rng, 0.35), () => {
      length = between(edit rng, 0.14, 0.19)
      paint_leaf(pen, length, hue + jitter(edit rng, 14.0), lightness + jitter(edit rng, 6.0))
    })
  }

  canvas
}

// Where a leaf's stalk is, and which way it points. A clump spirals inward by the golden angle, and
// a sprig's leaves take turns along its two sides.
fn Layer.leaf_place(self, i: Int) -> (Vector, F64) {
  share = F64(i + 1) / F64(@leaves)
  side = if i % 2 == 0 { 1.0 } else { -1.0 }
  if self == :sunlit { return (xy(0.0, share * 0.3), side * (1.3 - share)) }
  angle = F64(i) * 2.4
  (xy(0.0, 0.48) + direction(angle) * (0.32 * (1.0 - share).sqrt()), angle + side * 0.4)
}

pub fn paint_loose(pen: Pen, leaf: Leaf) {
  brush.placed(pen, leaf.point, 1.5 + 0.8 * leaf.phase.sin(), () => {
    pen.global_alpha = leaf.opacity()
    paint_leaf(pen, 0.16, leaf.hue, 45.0)
  })
}

// A leaf that points up from the origin, folded so that one half catches more light.
fn paint_leaf(pen: Pen, length: F64, hue: F64, lightness: F64) {
  for (bulge, shine) in [(-0.36, 0.0), (0.0, 5.0)] {
    pen.fill_style = "hsl({hue} 36% {lightness + shine}%)"
    pen.begin_path()
    pen.move_to(0, 0)
    pen.bezier_curve_to(length * 0.36, length * 0.2, length * 0.3, length * 0.7, 0, length)
    pen.bezier_curve_to(length * bulge * 0.85, length * 0.7, length * bulge, length * 0.2, 0, 0)
    pen.fill()
  }
}
