// The shape of a tree at rest, under its full crop.
import ./apple { Apple }
import ./crop { Crop }
import ./load { Wood }
import ./plane { Vector, direction }

// How each kind of wood behaves. A limb's stiffness is `modulus` times radius⁴ over length, and
// its mass is `density` times radius² times length. `damping` is its share of critical damping.
// The trunk's modulus is low because it includes the give of the roots. Old wood is heavier than
// life, which keeps one branch's swing from spreading to the others.
pub table Rank | modulus: F64 | density: F64 | damping: F64 {
  trunk        | 5.6e6        | 7000.0       | 0.27
  bough        | 6.5e8        | 7000.0       | 0.25
  branch       | 1.4e8        | 1500.0       | 0.028
  shoot        | 6.0e8        | 1500.0       | 0.2
  twig         | 4.0e8        | 1300.0       | 0.05
}

// Every tree has five fruiting branches, each known by its ribbon. They run from left to right.
pub table Ribbon | label: Str | color: Literal {
  blue           | "Blue"     | "#6ec3ff"
  gold           | "Gold"     | "#ffd04d"
  pink           | "Pink"     | "#ff8fbf"
  white          | "White"    | "#f7f5ee"
  violet         | "Violet"   | "#b79bff"
}

// A limb's center line. It leaves `base` at the angle `heading`, and turns by `curl` on its way.
pub data Curve { base: Vector, heading: F64, curl: F64, length: F64 }

// `along` runs from 0 at the base to 1 at the tip.
pub fn Curve.point(self, along: F64) -> Vector {
  @base + direction(@heading + @curl * along / 2.0) * (@length * along)
}

pub fn Curve.heading_at(self, along: F64) -> F64 { @heading + @curl * along }

// A place on a limb, which moves with it.
pub data Spot { limb: Size, along: F64 }

// `fork` is where it grows from, and `ribbon` is the branch that it's part of.
pub data Limb {
  rank: Rank,
  fork: Spot?,
  ribbon: Ribbon?,
  curve: Curve,
  radius: F64 = 0.0,
  friction: F64 = 0.0,
}

// The kilograms of leaves on each limb.
pub const foliage = 0.085

pub fn Limb.grams(self) -> Size {
  kilograms = @rank.density * @radius * @radius * @curve.length + foliage
  (kilograms * 1000.0).round().to_int(0, 1_000_000_000) else panic("a limb has no finite mass")
}

// As with any round beam, twice the thickness is sixteen times as hard to bend.
pub fn Limb.stiffness(self) -> F64 { @rank.modulus * @radius.powi(4) / @curve.length }

// An apple as it grew, and the spur that it hangs from.
pub data Fruit { apple: Apple, along: F64 }

pub fn Fruit.spur(self) -> Spot { Spot { limb: @apple.limb, along: @along } }

// Each limb is listed after its parent, so the trunk comes first. `branches` has the number of the
// limb that each ribbon is tied to.
pub data Tree {
  seed: Int,
  limbs: List<Limb> = [],
  branches: List<Size> = [],
  fruit: List<Fruit> = [],
}

pub fn Tree.point(self, spot: Spot) -> Vector { @limbs[spot.limb].curve.point(spot.along) }

// The branch on which an apple grew.
pub fn Tree.ribbon_of(self, id: Size) -> Ribbon {
  @limbs[@fruit[id].apple.limb].ribbon else panic("an apple grew outside the five branches")
}

pub fn Tree.apples_on(self, ribbon: Ribbon) -> List<Size> {
  var ids = List<Size>()
  for id in 0..@fruit.size {
    if @ribbon_of(id) == ribbon { ids.push(id) }
  }

  ids
}

// Whether a ledger is this tree's, with the same forks, the same wood and each apple where it grew.
pub spec fn Tree.matches(self, crop: Crop) -> Bool {
  crop.limbs.size == @limbs.size
    and crop.apples.size == @fruit.size
    and (every i, limb in @limbs {
      crop.limbs[i].parent == limb.fork?.limb and crop.limbs[i].grams == limb.grams()
    })
    and every id, fruit in @fruit { apple.is_later(fruit.apple, crop.apples[id]) }
}

pub fn Tree.crop(self) -> Crop {
  require @fruit.all(fruit => fruit.apple.place == :hanging)
  claim @matches(result)

  wood = @limbs.map(limb => Wood { parent: limb.fork?.limb, grams: limb.grams() })
  Crop(wood, @fruit.map(fruit => fruit.apple))
}

// How far some spot moves for each radian that `limb` bends.
pub data Lever { limb: Size, shift: Vector }

// The levers of all the limbs that bear a spot, from its own down to the trunk. The part of a limb
// that lies before a fork turns what's beyond it, as a hinge at that part's middle would.
pub fn Tree.levers(self, spot: Spot) -> List<Lever> {
  point = @point(spot)
  var levers = List<Lever>(), next: Spot? = spot
  while next is some(fork) {
    limb = @limbs[fork.limb]
    hinge = limb.curve.base.mix(@point(fork), 0.5)
    levers.push(Lever { limb: fork.limb, shift: (point - hinge).perpendicular() * fork.along })
    next = limb.fork
  }

  levers
}

// Adds a mass to the inertia of each limb that bears it.
pub fn Tree.add_inertia(self, edit inertias: [F64], spot: Spot, kilograms: F64) {
  for lever in @levers(spot) {
    inertias[lever.limb] += kilograms * lever.shift.length_squared()
  }
}

// A limb's mass is taken to lie in two lumps. This has each one's place along it, and its share.
pub const lumps = [(0.25, 0.6), (0.8, 0.4)]

pub data Mass { spot: Spot, kilograms: F64 }

// All the wood, and the fruit that still hangs.
pub fn Tree.masses(self, crop: Crop) -> List<Mass> {
  require crop.apples.size == @fruit.size

  // There's a mass at the spur of each apple that hangs, and no room for any that has fallen.
  claim result.size == 2 * crop.limbs.size + crop.apples.count(apple => apple.place == :hanging)
  claim every id, apple in crop.apples {
    apple.place != :hanging or any mass in result {
      identical(mass, Mass { spot: @fruit[id].spur(), kilograms: F64(apple.grams) / 1000.0 })
    }
  }

  var masses = List<Mass>()
  for limb, wood in crop.limbs {
    for (along, share) in lumps {
      masses.push(Mass { spot: Spot { limb, along }, kilograms: share * F64(wood.grams) / 1000.0 })
    }
  }

  for id, apple in crop.apples {
    if apple.place != :hanging { continue }
    masses.push(Mass { spot: @fruit[id].spur(), kilograms: F64(apple.grams) / 1000.0 })
  }

  masses
}
