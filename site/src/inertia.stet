// How hard the tree is to set moving. Two limbs share inertia when they bear the same mass, and
// that's how motion passes between a limb and its children.
import ./tree { Spot, Tree }

// One entry of a symmetric matrix, in the column of `limb`.
type Entry { limb: Size, value: F64 }

// Each limb's row has an entry for itself, then for its parent, and so on down to the trunk. The
// others would all be zero, or mirror these.
pub type Inertia { rows: List<List<Entry>> }

// Starts with each limb's own resistance on the diagonal, and no mass.
pub fn Inertia.new(tree: Tree, diagonal: [F64]) -> Inertia {
  var rows = List<List<Entry>>()
  for i, limb in tree.limbs {
    var row: List<Entry> = [Entry { limb: i, value: diagonal[i] }]
    if limb.fork is some(fork) {
      for entry in rows[fork.limb] { row.push(Entry { limb: entry.limb, value: 0.0 }) }
    }

    rows.push(row)
  }

  Inertia { rows }
}

pub fn Inertia.add_mass(edit self, tree: Tree, spot: Spot, kilograms: F64) {
  levers = tree.levers(spot)
  for outer, lever in levers {
    for gap, inner in levers[outer..] {
      @rows[lever.limb][gap].value += kilograms * lever.shift.dot(inner.shift)
    }
  }
}

// The same matrix after Gaussian elimination. Going from the twigs to the trunk fills in no zeros,
// so a tree of 170 limbs is solved in about a thousand multiplications.
pub type Solver { rows: List<List<Entry>> }

pub fn Solver.new(take inertia: Inertia) -> Solver {
  var rows = take inertia.rows
  for i in reverse 0..rows.size {
    for a in 1..rows[i].size {
      (bearer, ratio) = (rows[i][a].limb, rows[i][a].value / rows[i][0].value)
      for b in a..rows[i].size { rows[bearer][b - a].value -= ratio * rows[i][b].value }
      rows[i][a].value = ratio
    }
  }

  Solver { rows }
}

// Turns the torque on each limb into the acceleration of its bend.
pub fn Solver.accelerations(self, take torques: List<F64>) -> List<F64> {
  var values = torques
  for i, row in reverse @rows {
    for a in 1..row.size { values[row[a].limb] -= row[a].value * values[i] }
  }

  for i, row in @rows {
    values[i] /= row[0].value
    for a in 1..row.size { values[i] -= row[a].value * values[row[a].limb] }
  }

  values
}
