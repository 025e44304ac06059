// Paints the cyclist on her cargo bike. Points are from the ground below the middle of the basket,
// with the bike facing right.
import browser
import math { pi }
import ../apple { Apple }
import ../cyclist { Cyclist, basket_half_width, basket_height, lane }
import ../plane { Vector, direction, xy }
import ./brush { Pen, disc, line, oval }
import ./fruit

const paintwork = "#1f7f86"
const rubber = "#33302e"
const skin = "#dba276"
const sweater = "#f0b33c"

const rear_hub = xy(-1.72, 0.32)
const front_hub = xy(0.95, 0.23)
const crank = xy(-1.24, 0.3)
const hip = xy(-1.42, 0.95)
const handlebar = xy(-0.88, 1.06)

pub fn paint(pen: Pen, cyclist: Cyclist, caught: [Apple], seconds: F64) {
  pedal = direction(-cyclist.distance * 2.6) * 0.13
  brush.placed(pen, xy(cyclist.x, lane), 0.0, () => {
    pen.save()
    pen.scale(cyclist.facing, 1)
    oval(pen, "rgb(70 50 20 / 0.2)", xy(-0.4, 0.0), 1.65, 0.055)
    paint_leg(pen, "#27405e", crank - pedal)
    paint_wheel(pen, rear_hub, cyclist.distance)
    paint_wheel(pen, front_hub, cyclist.distance)
    paint_frame(pen, pedal)
    paint_leg(pen, "#38597f", crank + pedal)
    paint_rider(pen, cyclist.is_called(), seconds)
    pen.restore()
    paint_heap(pen, caught)
    paint_basket(pen)
  })
}

fn paint_wheel(pen: Pen, hub: Vector, distance: F64) {
  radius = hub.y - 0.02
  for i in 0..6 {
    spoke = direction(F64(i) * pi / 6.0 - distance / radius) * radius
    line(pen, "rgb(70 65 60 / 0.6)", 0.009, [hub - spoke, hub + spoke])
  }

  brush.ring(pen, "#efe6cf", 0.02, hub, radius - 0.028)
  brush.ring(pen, rubber, 0.042, hub, radius)
}

fn paint_frame(pen: Pen, pedal: Vector) {
  (seat, headset) = (xy(-1.38, 0.74), xy(0.8, 0.58))
  line(pen, paintwork, 0.035, [seat, rear_hub, crank, hip])
  line(pen, paintwork, 0.05, [crank, xy(-0.68, 0.22), xy(0.56, 0.22), headset, front_hub])
  line(pen, paintwork, 0.04, [xy(-1.33, 0.6), xy(-0.72, 0.52)])
  line(pen, paintwork, 0.04, [xy(-0.68, 0.22), xy(-0.77, 1.04), handlebar])
  line(pen, "#5a3722", 0.06, [hip + xy(-0.1, -0.08), hip + xy(0.1, -0.08)])
  disc(pen, "#c9c4b6", crank, 0.07)
  line(pen, rubber, 0.025, [crank - pedal, crank + pedal])
}

// The knee goes wherever it leaves the thigh and the shin their proper length.
fn paint_leg(pen: Pen, color: Str, pedal: Vector) {
  (ankle, bone) = (pedal + xy(-0.03, 0.07), 0.39)
  half = (ankle - hip) / 2.0
  bulge = max(bone * bone - half.length_squared(), 0.0).sqrt()
  knee = hip + half + half.normalize_or_zero().perpendicular() * bulge
  line(pen, color, 0.14, [hip, knee])
  line(pen, color, 0.1, [knee, ankle])
  line(pen, "#6b3b25", 0.07, [pedal + xy(-0.05, 0.03), pedal + xy(0.08, 0.025)])
}

fn paint_rider(pen: Pen, is_looking_up: Bool, seconds: F64) {
  neck = xy(-1.27, 1.42)
  scarf = [0.0, 0.25, 0.5, 0.75, 1.0].map(along => {
    neck + xy(-0.45, -0.05 + 0.05 * (seconds * 8.0 - along * 6.0).sin()) * along
  })

  line(pen, "#cf3f31", 0.06, scarf)
  line(pen, sweater, 0.24, [hip + xy(0.01, 0.08), neck + xy(-0.03, -0.11)])
  line(pen, "#d9982a", 0.085, [
    neck + xy(-0.02, -0.1),
    xy(-1.14, 1.13),
    handlebar + xy(-0.05, 0.02),
  ])
  disc(pen, skin, handlebar, 0.045)
  brush.placed(pen, neck, if is_looking_up { 0.5 } else { 0.0 }, () => paint_head(pen))
  oval(pen, "#cf3f31", neck, 0.09, 0.042, angle: -0.3)
}

fn paint_head(pen: Pen) {
  oval(pen, "#5a2f1d", xy(-0.03, 0.12), 0.12, 0.115)
  disc(pen, skin, xy(0.04, 0.12), 0.1)
  disc(pen, skin, xy(0.14, 0.115), 0.02)
  disc(pen, "rgb(215 90 70 / 0.45)", xy(0.06, 0.085), 0.028)
  disc(pen, rubber, xy(0.095, 0.14), 0.012)
  oval(pen, "#f3dc9c", xy(0.0, 0.245), 0.11, 0.08, angle: 0.15)
  line(pen, "#cf3f31", 0.03, [xy(-0.09, 0.22), xy(0.1, 0.25)])
  oval(pen, "#e6c678", xy(0.01, 0.205), 0.22, 0.028, angle: 0.15)
}

// The apples pile up in rows that fill from the middle, and each is one shorter than the one below
// it.
fn paint_heap(pen: Pen, caught: [Apple]) {
  var row_size = 10, column = 0
  for i, apple in caught {
    side = if column % 2 == 0 { 1.0 } else { -1.0 }
    x = side * 0.125
      * (if row_size % 2 == 0 { F64(column / 2) + 0.5 } else { F64((column + 1) / 2) })
    y = basket_height + 0.04 + 0.085 * F64(10 - row_size)
    fruit.paint(pen, apple, xy(x, y), (F64(i) * 2.4).sin())
    column += 1
    if column == row_size { (row_size, column) = (row_size - 1, 0) }
  }
}

fn paint_basket(pen: Pen) {
  (rim, floor) = (xy(basket_half_width, basket_height), xy(0.54, 0.26))
  brush.polygon(pen, "#96622f", [rim, floor, xy(-floor.x, floor.y), xy(-rim.x, rim.y)])
  for row in 0..7 {
    edge = floor.mix(rim, (F64(row) + 0.5) / 7.0)
    pen.set_line_dash([0.07, 0.07])
    pen.line_dash_offset = 0.07 * F64(row % 2) - edge.x
    line(pen, "#d3a05c", 0.058, [xy(0.03 - edge.x, edge.y), xy(edge.x - 0.03, edge.y)])
  }

  pen.set_line_dash(List<F64>())
  line(pen, "#7c4d24", 0.06, [xy(-rim.x, rim.y), rim])
}
