import ./grids

// Each row is drawn with # for white, + for gray and a dot for black.
fn section_of(rows: [Str]) -> Section {
  grid = rows.map(row => row.bytes.map(mark => match mark {
    '#' => u8(255)
    '+' => 1
    else => 0
  }))

  Section.around(grids.lit_part(grid))
}

fn pool(x: Int, y: Int, pixels: Int) -> Pool { Pool { first: region.place(x, y), pixels } }

test "black that reaches any border of the screen is outside" {
  expect section_of(["##.##", "##.##", "..#..", "##.##", "##.##"]).pools.size == 1
  expect section_of(["...", "..."]).pools.size == 1
  expect section_of(["###", "###"]).pools.size == 1
}

test "a pool's arms may join in a later row, and so may its way out" {
  expect section_of(["#####", "#.#.#", "#...#", "#####"]).pools[1..] == [pool(1, 1, 5)]
  expect section_of(["#####", "#.#.#", "#....", "#####"]).pools.size == 1
}

test "any gray seals a pool, and a touch at a corner is no way through" {
  expect section_of([".+##", "+.##", "##.#", "###."]).pools[1..] == [pool(1, 1, 1), pool(2, 2, 1)]
}

test "pools are linked just where one is over the other" {
  below = section_of(["#######", "#.#.#.#", "#######"])
  above = section_of(["#######", "#...##.", "#######"])
  links = above.step_from(below).links.filter(link => link.below != 0 or link.above != 0)
  expect links == [Link { below: 1, above: 1 }, Link { below: 2, above: 1 }]

  open = section_of(["#####..", "#####..", "#######"])
  expect open.step_from(below).links.has(Link { below: 3, above: outside })
  expect below.step_from(open).links.has(Link { below: outside, above: 3 })
}
