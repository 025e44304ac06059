// The picture: one canvas for the scenery, and one over it that's repainted in every frame.
import browser
import ./camera { Camera }
import ./grow
import ./paint/brush
import ./paint/fruit
import ./paint/leaves { Foliage }
import ./paint/scenery
import ./paint/wood
import ./plane { xy }

// A finer canvas than this costs more to paint than it adds to the picture.
const finest_pixel_ratio = 2.0

// Gives a canvas a pixel for each one that it covers on the screen.
fn fit(canvas: HTMLCanvasElement) -> Camera {
  camera = Camera {
    width: F64(max(canvas.client_width, 1)),
    height: F64(max(canvas.client_height, 1)),
  }

  ratio = min(window.device_pixel_ratio, finest_pixel_ratio)
  width = (camera.width * ratio).round().to_int_clamped(1, 16_384)
  height = (camera.height * ratio).round().to_int_clamped(1, 16_384)
  if canvas.width != width { canvas.width = width }
  if canvas.height != height { canvas.height = height }
  camera
}

fn show_scenery(canvas: HTMLCanvasElement, seed: Int) {
  pen = canvas.get_context("2d") else return
  ResizeObserver(_ => scenery.paint(pen, fit(canvas), seed)).observe(canvas)
}

fn animate(canvas: HTMLCanvasElement, seed: Int) {
  pen = canvas.get_context("2d") else return
  (shaded, sunlit) = (Foliage(:shaded), Foliage(:sunlit))
  tree = grow.from_seed(seed)
  curves = tree.limbs.map(limb => limb.curve)
  loop {
    brush.begin(pen, fit(canvas))
    shaded.paint(pen, tree, curves)
    wood.paint_shoots(pen, tree, curves)
    sunlit.paint(pen, tree, curves)
    wood.paint_frame(pen, tree, curves)
    for one in tree.fruit {
      fruit.paint(pen, one.apple, tree.point(one.spur()) - xy(0.0, 0.12), 0.0)
    }

    _ = await Window.next_frame()
  }
}

pub view Stage(seed: Int) {
  <div class="stage">
    <canvas aria-hidden="true" on.mount={show_scenery(element, seed)}></canvas>
    <canvas
      id="tree"
      role="img"
      aria-label="The apple tree"
      on.mount={await animate(element, seed)}
    ></canvas>
  </div>
}
