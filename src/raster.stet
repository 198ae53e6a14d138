// Fills a cross-section's outline, with grays at its edges.
//
// Each row of pixels is crossed by 16 scan lines, and coverage is measured along each line to
// 1/65536 of a pixel. Adding up each edge's exact area would be cheaper, but two solids that cover
// the same half of a pixel would then light all of it. A scan line knows how many solids it's
// inside.
//
// Most of the time a chain is clear of the rest, and its row is drawn as the survey found it. Where
// a chain is irregular or two are close, the row's lines are handled together as a vector. Only a
// tangle of more is taken a line at a time.
import cpu/simd512
import ./chains { Chains, Crossings, Segments, lines_per_row }
import ./coverage { Cells }
import ./printer { Screen }
import ./pen { Pen, queue_size, window }
import ./stencil { Stencil }
import ./survey { Shape, Survey, no_shape }
import ./windings { Shell, Windings }

// A chain at the current row. It crosses the scan lines from `top` up to but not including
// `bottom`.
data ActiveChain { shape: Shape, block: u32, winding: i32, top: i32, bottom: i32, shell: u32 }

// It's always the last of the active chains.
const end_marker = ActiveChain {
  shape: no_shape,
  block: 0,
  winding: 0,
  top: 0,
  bottom: 0,
  shell: 0,
}

const all_lines = 0xffff

// A bit for each line of the row that it crosses.
inline fn ActiveChain.lines(self, first_line: Int) -> Int {
  (1 << min(@bottom - first_line, lines_per_row)) - (1 << max(@top - first_line, 0))
}

// It keeps its memory from one layer to the next.
pub type Raster {
  chains: Chains,
  pen: Pen,
  cells: Cells,
  windings: Windings,
  survey: Survey = Survey(),
  // Each has the next that starts in its row, counting from 1.
  starting: List<(ActiveChain, u32)> = [],
  arrivals: List<u32>,                       // The first of those for each row.
  active: List<ActiveChain> = [end_marker],  // In order of their first pixels.
  is_in_order: Bool = true,
  order: List<Crossing> = [],
}

pub fn Raster.new(screen: Screen, reach: u16?, shells: [Shell]) -> Raster {
  Raster {
    chains: Chains(screen),
    pen: Pen(screen, reach),
    cells: Cells(screen.width),
    windings: Windings(shells),
    arrivals: List.filled(screen.height, 0),
  }
}

// Each shell's segments have to form closed loops.
pub inline fn Raster.add(edit self, batch: [Segments]) { @chains.add(batch) }

// Returns the layer, and starts the next.
pub fn Raster.fill(edit self) -> Stencil {
  @chains.finish()
  @survey.take_of(@chains)
  (top, bottom) = @list_arrivals()
  @fill_rows(top, bottom)
  @chains.clear()
  @pen.finish()
}

// Returns the range of rows that the chains cross.
fn Raster.list_arrivals(edit self) -> (Int, Int) {
  @starting.clear()
  var first_row = @arrivals.size, end_row = 0
  for chain in @chains.all {
    if chain.count == 0 { continue }
    (top, block, y) = (chain.top(), u32(chain.top_block()), chain.top() / lines_per_row)
    first = ActiveChain {
      shape: @survey.shape(block),
      winding: if chain.goes_down() { 1 } else { -1 },
      block,
      top: i32(top),
      bottom: i32(top + chain.count),
      shell: chain.shell(),
    }

    @starting.push((first, @arrivals[y]))
    @arrivals[y] = u32(@starting.size)
    (first_row, end_row) =
      (min(first_row, y), max(end_row, (top + chain.count).ceil_div(lines_per_row)))
  }

  (first_row, end_row)
}

simd fn Raster.fill_rows(edit self, top: Int, bottom: Int) {
  var y = top, next_arrival = top
  while y < bottom {
    if y == next_arrival {
      @admit(y)
      next_arrival = y + (@arrivals[y..bottom].find_where(first => first != 0) else bottom - y)
    }

    if @active.size == 1 {
      y = next_arrival
      continue
    }

    var i = 0
    loop {
      (y, i) = @pass_ramps(u16(y), i, next_arrival)
      if i == @active.size - 1 { break }
      if @pen.queued == queue_size { @pen.flush() } else { i = @pass_cluster(i, y) }
    }

    if not @is_in_order { @put_in_order() }
    y += 1
  }
}

// Draws clear, regular chains from one place on, and moves them to their next rows. It goes on to
// later rows while nothing else needs doing. Returns the row and the index where it stopped, which
// is the marker's if it finished that row.
simd fn Raster.pass_ramps(edit self, first_row: u16, start: Size, end_row: Int) -> (Int, Int) {
  edit active = @active[..]
  var y = first_row, i: Int = start, queued: Int = @pen.queued
  var previous = if start > 0 { active[start - 1].shape.first() } else { 0 }
  loop {
    while i < active.size - 1 and queued < queue_size {
      ActiveChain { shape, block, winding, shell, .. } = copy active[i]
      if shape.is_irregular() or not is_clear(active[i + 1], shape.last()) { break }

      // It's put in the queue even if it's hidden, since a branch would be a guess.
      is_edge = @windings.cross(shell, winding)
      @pen.queue.put_ramp(queued, y, shape.ramp(), @survey.grays(block), @windings.is_inside())
      queued += Int(is_edge)

      next_block = u32(Int(block) + winding)
      next = @survey.shape(next_block)
      @survey.prefetch(Int(block) + 8 * Int(winding))
      (active[i].shape, active[i].block) = (next, next_block)
      if next.first() < previous { @is_in_order = false }

      (previous, i) = (next.first(), i + 1)
    }

    if i < active.size - 1 or not @is_in_order or y + 1 == end_row or i == 0 { break }
    (y, i, previous) = (y + 1, 0, 0)
  }

  @pen.queued = queued
  (y, i)
}

// Beyond this column, a window's positions wouldn't fit in 32 bits.
const last_window = 65535 - lines_per_row

// Whether there's a whole pixel between `last` and a chain.
inline fn is_clear(next: ActiveChain, last: Int) -> Bool { next.shape.first() > last + 1 }

inline fn Raster.admit(edit self, y: Int) {
  @active.pop()
  var next = replace(edit @arrivals[y], 0)
  sorted = @active.size
  while next != 0 {
    @active.push(@starting[next - 1].0)
    next = @starting[next - 1].1
  }

  if @active.size - sorted > 16 {
    @active.sort_by_int(chain => chain.shape.first())
  } else {
    for i in sorted..@active.size { insert(edit @active[..], i, @active[i]) }
  }

  @active.push(end_marker)
}

// Puts a chain in its place among the first `count`.
inline fn insert(edit active: [ActiveChain], count: Int, take chain: ActiveChain) {
  var at = count
  while at > 0 and active[at - 1].shape.first() > chain.shape.first() {
    active[at] = active[at - 1]
    at -= 1
  }

  active[at] = chain
}

fn Raster.put_in_order(edit self) {
  for i in 1..@active.size - 1 {
    if @active[i].shape.first() < @active[i - 1].shape.first() {
      insert(edit @active[..], i, @active[i])
    }
  }

  @is_in_order = true
}

// Fills a cluster, and moves its chains to their next rows or drops them. Returns the index after
// them.
simd fn Raster.pass_cluster(edit self, start: Int, y: Int) -> Int {
  simd512.enable()
  end = @fill_cluster(start, u16(y))
  var kept = start
  for i in start..end {
    var chain = copy @active[i]
    if chain.bottom <= (y + 1) * lines_per_row { continue }
    chain.block = u32(Int(chain.block) + chain.winding)
    chain.shape = @survey.shape(chain.block)
    @chains.xs.prefetch(Int(chain.block) * lines_per_row)
    if kept > 0 and chain.shape.first() < @active[kept - 1].shape.first() { @is_in_order = false }
    @active[kept] = chain
    kept += 1
  }

  if kept < end { @active.remove_range(kept, end) }
  kept
}

// Fills the chains from `start` on, as far as a gap where all of the row's lines are inside the
// same shells. Returns the index of the first chain after that.
inline fn Raster.fill_cluster(edit self, start: Int, y: u16) -> Int {
  first_line = Int(y) * lines_per_row
  (a, b) = (copy @active[start], copy @active[start + 1])
  a_lines = a.lines(first_line)
  is_alone = a_lines == all_lines and is_clear(b, a.shape.last())
  if is_alone and a.shape.last() < last_window {
    @fill_pair(y, a, a_lines, a, 0)
    return start + 1
  }

  if start + 2 < @active.size {
    b_lines = b.lines(first_line)
    last = max(a.shape.last(), b.shape.last())
    is_even = (a_lines & b_lines == all_lines)
      | ((a.shell == b.shell) & (a_lines ^ b_lines == all_lines * Int(a.winding == b.winding)))
    if is_even and is_clear(@active[start + 2], last) and last < last_window {
      @fill_pair(y, a, a_lines, b, b_lines)
      return start + 2
    }
  }

  end = @tangle_end(start, first_line)
  @fill_tangle(start, end, y)
  end
}

const nowhere = u32.max_value()

// A chain's crossings from the top of the row down, with `nowhere` for the lines that it misses.
inline fn crossings_of(chains: Chains, chain: ActiveChain, lines: Int) -> Crossings {
  block = chains.block(chain.block)
  (bits, goes_down) = (u32(lines), chain.winding > 0)
  var reversed: Crossings = [0; lines_per_row], xs: Crossings = [0; lines_per_row]
  for k in 0..lines_per_row { reversed[k] = block[lines_per_row - 1 - k] }
  for k in 0..lines_per_row {
    xs[k] = if goes_down { block[k] } else { reversed[k] }
  }

  for k in 0..lines_per_row {
    xs[k] = if bits & (u32(1) << k) != 0 { xs[k] } else { nowhere }
  }

  xs
}

inline fn Raster.fill_pair(
  edit self,
  y: u16,
  a: ActiveChain,
  a_lines: Int,
  b: ActiveChain,
  b_lines: Int,
) {
  // Each is 1 if a line that has crossed those chains has gone in or out of the union.
  is_inside = @windings.is_inside()
  after_a = Int(@windings.cross(a.shell, a.winding))
  after_both = after_a ^ Int(@windings.cross(b.shell, b.winding))
  after_b = after_both ^ Int(@windings.cross(a.shell, -a.winding))

  // The lines all end up alike, so this follows the first.
  _ = @windings.cross(a.shell, a.winding * (a_lines & 1))
  _ = @windings.cross(b.shell, b.winding * ((b_lines & 1) - 1))
  if after_a | after_b | after_both == 0 { return }

  // On each line, the union's side changes at `changes`, and changes back at `returns`.
  (a_xs, b_xs) = (crossings_of(@chains, a, a_lines), crossings_of(@chains, b, b_lines))
  (a_changes, b_changes, both_change) = (u32(after_a), u32(after_b), after_both != 0)
  var changes: Crossings = [0; lines_per_row], returns: Crossings = [0; lines_per_row]
  for k in 0..lines_per_row {
    (near, far) = (min(a_xs[k], b_xs[k]), max(a_xs[k], b_xs[k]))
    near_changes = (if a_xs[k] < b_xs[k] { a_changes } else { b_changes }) != 0
    changes[k] = if near_changes { near } else if both_change { far } else { nowhere }
    returns[k] = if near_changes and not both_change { far } else { nowhere }
  }

  var x = a.shape.first()
  while x <= max(a.shape.last(), b.shape.last()) + 1 {
    covers = coverage.between(changes, returns, x)
    @pen.draw_window(u16(x), y, coverage.grays(covers, is_inside))
    x += window

    // A level edge may join two chains that are far apart, and the gray between them is even.
    if x > a.shape.last() + 1 { x = max(x, b.shape.first()) }
  }
}

// Where a chain starts or ends within the row, the lines above and below differ, until another of
// that shell's chains starts or ends at the same line.
data Loose { shell: u32, line: i32, winding: Int }

fn Raster.tangle_end(self, start: Int, first_line: Int) -> Int {
  var loose = [Loose { shell: 0, line: 0, winding: 0 }; 8], count = 0, last = 0
  for i in start..@active.size - 1 {
    ActiveChain { shape, winding, top, bottom, shell, .. } = @active[i]
    for (line, change) in [(top, winding), (bottom, -winding)] {
      if not first_line < line < first_line + lines_per_row { continue }
      if loose[..count].find_where(end => end.shell == shell and end.line == line) is some(at) {
        loose[at].winding += change
        if loose[at].winding == 0 { (loose[at], count) = (loose[count - 1], count - 1) }
      } else if count < loose.size {
        (loose[count], count) = (Loose { shell, line, winding: change }, count + 1)
      } else {
        return @active.size - 1  // The end of the row will always do.
      }
    }

    last = max(last, shape.last())
    if count == 0 and is_clear(@active[i + 1], last) { return i + 1 }
  }

  @active.size - 1
}

// A chain of a tangle, and where it is on the current line. It has a bit for each line that it
// crosses, and on the others it's at its nearest end.
data Crossing { x: u32, block: u32, shell: u32, lines: u16, winding: i16 }

inline fn Crossing.is_on(self, lane: Int) -> Bool { (@lines >> lane) & 1 == 1 }

// Few chains pass each other between two lines, so each is moved from where it was on the last.
// If that takes too long, they're sorted afresh.
inline fn sort_line(edit order: [Crossing], xs: [u32], lane: Int) {
  for edit crossing in order {
    crossing.x = xs[
      Int(crossing.block) * lines_per_row + (if crossing.winding > 0 { lane } else { 15 - lane })
    ]
  }

  var moves = 0
  for i in 1..order.size {
    if order[i - 1].x <= order[i].x { continue }
    crossing = copy order[i]
    var at = i
    while at > 0 and order[at - 1].x > crossing.x {
      order[at] = order[at - 1]
      at -= 1
    }

    order[at] = crossing
    moves += i - at
    if moves > 16 * order.size { return order.sort_by_int(each => each.x) }
  }
}

fn Raster.fill_tangle(edit self, start: Int, end: Int, y: u16) {
  first_line = Int(y) * lines_per_row
  is_inside = @windings.is_inside()
  tangle = @active[start..end]
  @order.clear()
  for chain in tangle {
    @order.push(Crossing {
      x: 0,
      block: chain.block,
      shell: chain.shell,
      lines: u16(chain.lines(first_line)),
      winding: i16(chain.winding),
    })
  }

  for lane in 0..lines_per_row {
    sort_line(edit @order[..], @chains.xs, lane)
    for crossing in @order {
      if not crossing.is_on(lane) { continue }
      if @windings.cross(crossing.shell, crossing.winding) {
        @cells.add(crossing.x, if @windings.is_inside() { 1 } else { -1 })
      }
    }

    if lane == lines_per_row - 1 { break }
    for crossing in @order {
      if crossing.is_on(lane) { _ = @windings.cross(crossing.shell, -crossing.winding) }
    }
  }

  var last = 0
  for chain in tangle { last = max(last, chain.shape.last()) }
  first = tangle[0].shape.first()
  @cells.move_to(edit @pen, y, first, last, is_inside)
}
