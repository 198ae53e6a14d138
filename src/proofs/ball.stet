// Why the ball narrows away from its center, and reaches its radius along each axis.
part of ball

proof fn narrows(wall: Length, machine: Printer, reaches: [List<u16>]) {
  require reaches.size > 0
  require every dz, across in reaches {
    every dx: Size, dy: Size {
      (dy < across.size and dx <= across[dy]) == is_near(wall, machine, dx, dy, dz)
    }
  }

  claim reaches[0].size > 0
  claim every across in reaches {
    across.size <= reaches[0].size and every dy, pixels in across {
      pixels <= reaches[0][0] and every nearer in 0..dy { pixels <= across[nearer] }
    }
  }

  prove is_near(wall, machine, 0, 0, 0)
  prove every dz, across in reaches {
    every dy, pixels in across {
      dy < reaches[0].size
        and pixels <= reaches[0][0]
        and every nearer in 0..dy { pixels <= across[nearer] }
    }
  } by {
    nearer_is_near(wall, machine, pixels, dy, dz, dy, 0)
  }
}

proof fn nearer_is_near(wall: Length, machine: Printer, dx: Int, dy: Int, dz: Int, y: Int, z: Int) {
  require is_near(wall, machine, dx, dy, dz), y <= dy, z <= dz
  claim is_near(wall, machine, dx, y, z)
}

proof fn axes_are_near(wall: Length, machine: Printer) {
  claim every dx in 0..radius(wall, machine.pixel.x) + 1 { is_near(wall, machine, dx, 0, 0) }

  claim every dy in 0..radius(wall, machine.pixel.y) + 1 { is_near(wall, machine, 0, dy, 0) } by {
    within_radius(wall, machine.pixel.y, dy)
  }

  claim every dz in 0..radius(wall, machine.layer) + 1 { is_near(wall, machine, 0, 0, dz) } by {
    within_radius(wall, machine.layer, dz)
  }
}

proof fn within_radius(wall: Length, step: Length, steps: Int) {
  require steps <= radius(wall, step)
  claim exact_gap(steps, step) * exact_gap(steps, step) < wall.units * wall.units
}
