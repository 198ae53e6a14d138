// Fills a cross-section's outline, with grays at its edges.
//
// Each row of pixels is crossed by 16 scan lines, and coverage is measured along each line to
// 1/65536 of a pixel. Adding up each edge's exact area would be cheaper, but two solids that cover
// the same half of a pixel would then light all of it. A scan line knows how many solids it's
// inside.
//
// A row's lines are handled together, as a vector, wherever one chain or two are clear of the rest.
// Only a tangle of more is taken a line at a time.
import hint
import cpu/simd512
import ./chains { Chains, Crossings, Segments, cover_bits, lines_per_row }
import ./coverage { Cells, window }
import ./printer { Screen }
import ./stencil { Pen, Stencil }

// The first and last pixels that a chain crosses in one row.
data Extent { first: u16, last: u16 }

// A chain at the current row. It crosses the scan lines from `top` up to but not including
// `bottom`.
data Strand {
  extent: Extent,
  winding: i32,
  block: Int,
  top: i32,
  bottom: i32,
  solid: u32,
  next: u32 = 0,
}

const all_lines = 0xffff

// A bit for each line of the row that it crosses.
inline fn Strand.lines(self, first_line: Int) -> Int {
  (1 << min(@bottom - first_line, lines_per_row)) - (1 << max(@top - first_line, 0))
}

// Each solid's loops are counted apart, so that a fold in one solid can't cancel another. Loops are
// closed, so the counts are back at zero after each row.
type Windings { of_solid: List<Int> = [], solids_inside: Int = 0 }

// Returns 1 if that enters the union, -1 if it leaves it, and otherwise 0.
inline fn Windings.cross(edit self, solid: u32, winding: Int) -> Int {
  (before, was_inside) = (@of_solid[solid], @solids_inside > 0)
  @of_solid[solid] = before + winding
  @solids_inside += Int(before + winding != 0) - Int(before != 0)
  Int(@solids_inside > 0) - Int(was_inside)
}

// It keeps its memory from one layer to the next.
pub type Raster {
  chains: Chains,
  pen: Pen,
  cells: Cells,
  windings: Windings = Windings {},
  extents: List<Extent> = [],  // One for each block of crossings.
  strands: List<Strand> = [],  // Those that start in one row are linked by `next`, counting from 1.
  arrivals: List<u32>,         // The first of those for each row.
  active: List<Strand> = [],   // In order of their first pixels.
  order: List<Int> = [],
}

pub fn Raster.new(screen: Screen, notes_solid: Bool) -> Raster {
  Raster {
    chains: Chains(screen),
    pen: Pen(screen, notes_solid),
    cells: Cells(screen.width),
    arrivals: List.filled(screen.height, 0),
  }
}

// Each solid's segments have to form closed loops. A spot is inside if any one solid's loops wind
// around it.
pub inline fn Raster.add(edit self, batch: [Segments]) { @chains.add(batch) }

// Returns the layer, and starts the next.
pub fn Raster.fill(edit self) -> Stencil {
  @chains.finish()
  find_extents(@chains, edit @extents)
  (top, bottom) = @list_arrivals()
  @fill_rows(top, bottom)
  @chains.clear()
  @pen.finish()
}

simd fn find_extents(chains: Chains, edit extents: List<Extent>) {
  simd512.enable()
  count = chains.size / lines_per_row
  extents.grow_to(count, Extent { first: 0, last: 0 })
  for i in 0..count {
    xs = chains.block(i)
    var low = u32.max_value(), high = u32(0)
    for k in 0..lines_per_row { low = min(low, xs[k]) }
    for k in 0..lines_per_row { high = max(high, xs[k]) }
    extents[i] = Extent { first: u16(low >> cover_bits), last: u16(high >> cover_bits) }
  }
}

// Returns the range of rows that the chains cross.
fn Raster.list_arrivals(edit self) -> (Int, Int) {
  @strands.clear()
  var first_row = @arrivals.size, end_row = 0
  for chain in @chains.all {
    if chain.count == 0 { continue }
    (top, block, y) = (chain.top(), chain.top_block(), chain.top() / lines_per_row)
    @strands.push(Strand {
      extent: @extents[block],
      winding: if chain.goes_down() { 1 } else { -1 },
      block,
      top: i32(top),
      bottom: i32(top + chain.count),
      solid: chain.solid(),
      next: @arrivals[y],
    })

    @arrivals[y] = u32(@strands.size)
    @windings.of_solid.grow_to(Int(chain.solid()) + 1, 0)
    (first_row, end_row) =
      (min(first_row, y), max(end_row, (top + chain.count).ceil_div(lines_per_row)))
  }

  (first_row, end_row)
}

simd fn Raster.fill_rows(edit self, top: Int, bottom: Int) {
  simd512.enable()
  for y in top..bottom {
    if @arrivals[y] != 0 { @admit(y) }
    if @active.is_empty() { continue }

    @pen.go_to_row(y)
    first_line = y * lines_per_row
    var i = 0
    while i < @active.size {
      strand = @active[i]
      Extent { first, last } = strand.extent
      is_whole = (strand.top <= first_line) & (strand.bottom >= first_line + lines_per_row)
      if not (is_whole
          and last - first < window - 1
          and last < last_window
          and is_clear(@active, i + 1, last)) {
        i = @fill_cluster(i, first_line)
        continue
      }

      change = @windings.cross(strand.solid, strand.winding)
      if change != 0 {
        covers = coverage.right_of(@chains.xs.chunk(strand.block, lines_per_row), first)
        @pen.draw_edge(first, coverage.grays(covers, change < 0))
      }

      i += 1
    }

    @advance(first_line + lines_per_row)
  }
}

// Beyond this column, a window's positions wouldn't fit in 32 bits.
const last_window = 65535 - lines_per_row

// Whether there's a whole pixel between `last` and the strands from `next` on.
inline fn is_clear(active: [Strand], next: Int, last: u16) -> Bool {
  next >= active.size or active[next].extent.first > Int(last) + 1
}

inline fn Raster.admit(edit self, y: Int) {
  var next = replace(edit @arrivals[y], 0)
  sorted = @active.size
  while next != 0 {
    @active.push(@strands[next - 1])
    next = @strands[next - 1].next
  }

  if @active.size - sorted > 16 {
    @active.sort_by_int(strand => strand.extent.first)
  } else {
    for i in sorted..@active.size { insert(edit @active[..], i, @active[i]) }
  }
}

// Puts a strand in its place among the first `count`.
inline fn insert(edit strands: [Strand], count: Int, take strand: Strand) {
  var at = count
  while at > 0 and strands[at - 1].extent.first > strand.extent.first {
    strands[at] = strands[at - 1]
    at -= 1
  }

  strands[at] = strand
}

// Moves the strands to the next row, and drops those that have ended.
inline fn Raster.advance(edit self, next_line: Int) {
  var kept = 0
  for i in 0..@active.size {
    var strand = copy @active[i]
    if strand.bottom <= next_line { continue }
    strand.block += strand.winding
    strand.extent = @extents[strand.block]
    @chains.xs.prefetch((strand.block + 2 * strand.winding) * lines_per_row)
    insert(edit @active[..], kept, strand)
    kept += 1
  }

  @active.truncate(kept)
}

// Fills the strands from `start` on, as far as a gap where all of the row's lines are inside the
// same solids. Returns the index of the first strand after that.
simd fn Raster.fill_cluster(edit self, start: Int, first_line: Int) -> Int {
  simd512.enable()
  hint.no_inline()
  a = @active[start]
  a_lines = a.lines(first_line)
  if a_lines == all_lines
      and is_clear(@active, start + 1, a.extent.last)
      and a.extent.last < last_window {
    @fill_pair(a, a_lines, a, 0)
    return start + 1
  }

  if @active.get(start + 1) is some(b) {
    b_lines = b.lines(first_line)
    last = max(a.extent.last, b.extent.last)
    is_even = (a_lines & b_lines == all_lines)
      | ((a.solid == b.solid) & (a_lines ^ b_lines == all_lines * Int(a.winding == b.winding)))
    if is_even and is_clear(@active, start + 2, last) and last < last_window {
      @fill_pair(a, a_lines, copy b, b_lines)
      return start + 2
    }
  }

  end = @tangle_end(start, first_line)
  @fill_tangle(start, end, first_line)
  end
}

const nowhere = u32.max_value()

// A strand's crossings from the top of the row down, with `nowhere` for the lines that it misses.
inline fn crossings_of(chains: Chains, strand: Strand, lines: Int) -> Crossings {
  block = chains.block(strand.block)
  (bits, goes_down) = (u32(lines), strand.winding > 0)
  var reversed: Crossings = [0; lines_per_row], xs: Crossings = [0; lines_per_row]
  for k in 0..lines_per_row { reversed[k] = block[lines_per_row - 1 - k] }
  for k in 0..lines_per_row {
    xs[k] = if goes_down { block[k] } else { reversed[k] }
  }

  for k in 0..lines_per_row {
    xs[k] = if bits & (u32(1) << k) != 0 { xs[k] } else { nowhere }
  }

  xs
}

inline fn Raster.fill_pair(edit self, a: Strand, a_lines: Int, b: Strand, b_lines: Int) {
  // Each is 1 if a line that has crossed those strands has gone in or out of the union.
  is_inside = @windings.solids_inside > 0
  after_a = @windings.cross(a.solid, a.winding)
  after_both = after_a + @windings.cross(b.solid, b.winding)
  after_b = after_both + @windings.cross(a.solid, -a.winding)

  // The lines all end up alike, so this follows the first.
  _ = @windings.cross(a.solid, a.winding * (a_lines & 1))
  _ = @windings.cross(b.solid, b.winding * ((b_lines & 1) - 1))
  if after_a | after_b | after_both == 0 { return }

  // On each line, the union's side changes at `changes`, and changes back at `returns`.
  (a_xs, b_xs) = (crossings_of(@chains, a, a_lines), crossings_of(@chains, b, b_lines))
  (a_changes, b_changes, both_change) = (u32(after_a & 1), u32(after_b & 1), after_both != 0)
  var changes: Crossings = [0; lines_per_row], returns: Crossings = [0; lines_per_row]
  for k in 0..lines_per_row {
    (near, far) = (min(a_xs[k], b_xs[k]), max(a_xs[k], b_xs[k]))
    near_changes = (if a_xs[k] < b_xs[k] { a_changes } else { b_changes }) != 0
    changes[k] = if near_changes { near } else if both_change { far } else { nowhere }
    returns[k] = if near_changes and not both_change { far } else { nowhere }
  }

  var x: Int = a.extent.first
  while x <= Int(max(a.extent.last, b.extent.last)) + 1 {
    var covers = coverage.right_of(changes, x)
    undone = coverage.right_of(returns, x)
    for k in 0..lines_per_row { covers[k] = covers[k] -% undone[k] }
    @pen.draw_window(x, coverage.grays(covers, is_inside))
    x += window
  }
}

// Where a strand starts or ends within the row, the lines above and below differ, until another of
// that solid's strands starts or ends at the same line.
data Loose { solid: u32, line: i32, winding: Int }

fn Raster.tangle_end(self, start: Int, first_line: Int) -> Int {
  var loose = [Loose { solid: 0, line: 0, winding: 0 }; 8], count = 0, last = u16(0)
  for i in start..@active.size {
    Strand { extent, winding, top, bottom, solid, .. } = @active[i]
    for (line, change) in [(top, winding), (bottom, -winding)] {
      if not first_line < line < first_line + lines_per_row { continue }
      if loose[..count].find_where(end => end.solid == solid and end.line == line) is some(at) {
        loose[at].winding += change
        if loose[at].winding == 0 { (loose[at], count) = (loose[count - 1], count - 1) }
      } else if count < loose.size {
        (loose[count], count) = (Loose { solid, line, winding: change }, count + 1)
      } else {
        return @active.size  // The end of the row will always do.
      }
    }

    last = max(last, extent.last)
    if count == 0 and is_clear(@active, i + 1, last) { return i + 1 }
  }

  @active.size
}

fn Raster.fill_tangle(edit self, start: Int, end: Int, first_line: Int) {
  is_inside = @windings.solids_inside > 0
  strands = @active[start..end]
  for lane in 0..lines_per_row {
    // Each is an x, and then the index of its strand.
    @order.clear()
    for i, strand in strands {
      if strand.top <= first_line + lane < strand.bottom {
        x = @chains.xs[
          strand.block * lines_per_row + (if strand.winding > 0 { lane } else { 15 - lane })
        ]
        @order.push((Int(x) << 31) | i)
      }
    }

    @order.sort()
    for key in @order {
      strand = strands[key & 0x7fff_ffff]
      @cells.add(key >> 31, @windings.cross(strand.solid, strand.winding))
    }

    if lane == lines_per_row - 1 { break }
    for key in @order {
      strand = strands[key & 0x7fff_ffff]
      _ = @windings.cross(strand.solid, -strand.winding)
    }
  }

  last = strands.max_by(strand => strand.extent.last)?.extent.last else panic("it isn't empty")
  @cells.move_to(edit @pen, strands[0].extent.first, last, is_inside)
}
