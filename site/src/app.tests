import test_tabs { css, open_tab, wait }
import ./camera { Camera }
import ./grow
import ./plane { xy }

with test_tabs

test "ripe apples are painted red and unripe ones green, each under its spur" {
  tab = open_tab("/")
  wait(100ms)
  box = tab.bounding_box(css("#tree"))
  camera = Camera { width: box.width, height: box.height }
  tree = grow.from_seed(1)
  for fruit in tree.fruit {
    pixel = camera.to_pixel(tree.point(fruit.spur()) - xy(0.0, 0.12))
    color = tab.color_at(css("#tree"), pixel.x, pixel.y)
    if fruit.apple.ripeness > 80 { expect color.r > 2 * color.g }
    if fruit.apple.ripeness < 38 { expect color.g > color.r > 2 * color.b }
  }
}
