// The foliage. A few sprigs are painted once, and then stamped onto every twig in each frame.
import browser
import random { Rng }
import ../dice { between, jitter }
import ../plane { xy }
import ../tree { Curve, Tree }
import ./brush { Pen }

// Shaded leaves go behind the wood, and sunlit ones in front of it.
pub table Layer | leaves: Int | spread: F64 | hue: F64 | lightness: F64 {
  shaded        | 22          | 0.15        | 128.0    | 24.0
  sunlit        | 5           | 0.01        | 100.0    | 36.0
}

const variants = 7
const sprig_meters = 0.9
const sprig_pixels = 200

// How far above the bottom of a sprig's picture its twig begins, in meters.
const sprig_foot = 0.25

pub type Foliage { sprigs: List<HTMLCanvasElement> }

pub fn Foliage.new(layer: Layer) -> Foliage {
  var rng = random.new(Int(layer))
  Foliage { sprigs: List.filled_by(variants, _ => paint_sprig(edit rng, layer)) }
}

pub fn Foliage.paint(self, pen: Pen, tree: Tree, curves: [Curve]) {
  for i, limb in tree.limbs {
    if limb.rank != :twig { continue }
    brush.placed(pen, curves[i].base, curves[i].heading_at(0.6), () => {
      pen.draw_image(
        @sprigs[i % variants],
        -sprig_meters / 2.0,
        -sprig_foot,
        sprig_meters,
        sprig_meters,
      )
    })
  }
}

fn paint_sprig(edit rng: Rng, layer: Layer) -> HTMLCanvasElement {
  canvas = document.create_element("canvas")
  canvas.width = sprig_pixels
  canvas.height = sprig_pixels
  pen = canvas.get_context("2d") else return canvas
  scale = F64(sprig_pixels) / sprig_meters
  pen.scale(scale, scale)
  pen.translate(sprig_meters / 2.0, sprig_foot)
  for i in 0..layer.leaves {
    along = F64(i + 1) / F64(layer.leaves)
    side = if i % 2 == 0 { 1.0 } else { -1.0 }
    stalk = xy(jitter(edit rng, layer.spread), along * 0.3 + jitter(edit rng, layer.spread * 0.7))
    angle = side * (1.4 - along) + jitter(edit rng, 0.25 + layer.spread * 5.0)
    (hue, lightness) = (layer.hue + jitter(edit rng, 14.0), layer.lightness + jitter(edit rng, 6.0))
    length = between(edit rng, 0.14, 0.19) + layer.spread * 0.2
    brush.placed(pen, stalk, angle, () => paint_leaf(pen, length, hue, lightness))
  }

  canvas
}

// A leaf that points up from the origin, folded so that one half catches more light.
pub fn paint_leaf(pen: Pen, length: F64, hue: F64, lightness: F64) {
  for (bulge, shine) in [(-0.36, 0.0), (0.0, 5.0)] {
    pen.fill_style = "hsl({hue} 36% {lightness + shine}%)"
    pen.begin_path()
    pen.move_to(0, 0)
    pen.bezier_curve_to(length * 0.36, length * 0.2, length * 0.3, length * 0.7, 0, length)
    pen.bezier_curve_to(length * bulge * 0.85, length * 0.7, length * bulge, length * 0.2, 0, 0)
    pen.fill()
  }
}
