// Follows a scan line through the shells, and knows whether the spot that it has reached prints.
//
// Each shell's loops are counted apart, so that a fold in one can't cancel another. So are each
// file's shells, so that a cavity takes nothing from another file.

// `winding` is how many times it winds around the spot. That's negative inside a cavity, unless
// that part of it is folded inside out.
pub data Shell { file: u32, is_cavity: Bool, winding: Int = 0 }

spec fn is_cavity_at(shell: Shell) -> Bool { shell.is_cavity and shell.winding < 0 }

spec fn is_solid_at(shell: Shell) -> Bool { shell.winding != 0 and not is_cavity_at(shell) }

spec fn solids_in(shells: [Shell], file: Int) -> Int {
  shells.count(shell => shell.file == file and is_solid_at(shell))
}

spec fn cavities_in(shells: [Shell], file: Int) -> Int {
  shells.count(shell => shell.file == file and is_cavity_at(shell))
}

spec fn prints(shells: [Shell]) -> Bool {
  any file: u32 { solids_in(shells, file) > cavities_in(shells, file) }
}

// The harm that mustn't happen: a spot in a solid is left empty, though it's in none of that file's
// cavities.
pub proof fn only_its_own_cavity_empties_a_solid(shells: [Shell], solid: Shell) {
  require shells.has(solid), solid.winding != 0
  require every shell in shells {
    if shell.file == solid.file and shell.is_cavity { shell.winding >= 0 }
  }

  claim prints(shells)
}

// Or something prints where there are only cavities.
pub proof fn cavities_add_nothing(shells: [Shell]) {
  require every shell in shells { shell.winding == 0 or shell.is_cavity and shell.winding < 0 }
  claim not prints(shells)
}

// Or a cavity changes a spot that's outside it.
pub proof fn a_cavity_elsewhere_changes_nothing(before: [Shell], cavity: Shell, after: [Shell]) {
  require cavity.winding == 0
  claim prints(before + [cavity] + after) == prints(before + after)
}

// Loops are closed, so the counts are back at zero after each row. Counting by file takes a
// twentieth longer to slice, so it's only done if there are cavities.
pub type Windings {
  shells: List<Shell>,
  has_cavities: Bool,
  surpluses: List<Int>,  // For each file, its solids around the spot less its cavities.
  lit_by: Int,  // How many files print the spot. With no cavities, it's how many shells do.
}
  claim every shell in @shells {
    shell.file < @surpluses.size and (@has_cavities or not shell.is_cavity)
  }
  claim if @has_cavities {
    every file, surplus in @surpluses {
      surplus == solids_in(@shells, file) - cavities_in(@shells, file)
    }
  }
  claim @lit_by
    == if @has_cavities {
      @surpluses.count(surplus => surplus > 0)
    } else {
      @shells.count(shell => shell.winding != 0)
    }

pub fn Windings.new(shells: [Shell]) -> Windings {
  require every shell in shells { shell.winding == 0 }
  claim result.shells == shells

  var file_count = 0
  for shell in shells { file_count = max(file_count, Int(shell.file) + 1) }
  Windings {
    shells: copy shells,
    has_cavities: shells.any(shell => shell.is_cavity),
    surpluses: List.filled(file_count, 0),
    lit_by: 0,
  }
}

// Returns whether that goes into or out of what prints.
pub inline fn Windings.cross(edit self, index: u32, winding: Int) -> Bool {
  claim @shells == (old @shells).with_item_at(index, Shell {
    ..(old @shells)[index],
    winding: (old @shells)[index].winding + winding,
  })

  claim result == (prints(@shells) != prints(old @shells))

  prove @is_inside() == prints(@shells)
  (before, was_lit_by) = (@shells[index].winding, @lit_by)
  after = before + winding
  @shells[index].winding = after
  if @has_cavities {
    Shell { file, is_cavity, .. } = @shells[index]
    surplus = @surpluses[file]
    @surpluses[file] += weight(is_cavity, after) - weight(is_cavity, before)
    @lit_by += Int(@surpluses[file] > 0) - Int(surplus > 0)
  } else {
    @lit_by += Int(before == 0) - Int(after == 0)
  }

  prove @is_inside() == prints(@shells)
  @lit_by + was_lit_by == 1  // It moves by one at most.
}

inline fn weight(is_cavity: Bool, winding: Int) -> Int {
  if is_cavity { winding.sign() } else { Int(winding != 0) }
}

pub inline fn Windings.is_inside(self) -> Bool {
  claim result == prints(@shells)

  prove every shell in @shells {
    if not @has_cavities and shell.winding != 0 { prints(@shells) }
  } by {
    only_its_own_cavity_empties_a_solid(@shells, shell)
  }

  @lit_by > 0
}
