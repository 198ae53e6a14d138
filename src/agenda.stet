// Decides which job a free core does next, and passes each job's result on to those that need it.
//
// A layer is listed in a band, cut, perhaps hollowed, perhaps taken through a round of draining,
// perhaps sifted for specks, and then written. Later steps come first, and no layer is cut too far
// ahead of the oldest that's unfinished, so only a rolling window is in memory.
import ./band { Slope }
import ./mask_file
import ./pockets { Census }
import ./printer { Printer }
import ./region { Region }
import ./report { Report }
import ./round { Round }
import ./runs { exposure_from }
import ./section { Step }
import ./sieve { Sieve }
import ./stencil { Stencil }
import ./totals { Totals }

// The most layers that each kind of job takes, and the number of bytes that makes a layer large.
pub data Pace {
  band: Size = 16,
  cut: Size = 4,
  hollow: Size = 32,
  drain: Size = 8,
  sift: Size = 4,
  write: Size = 4,
  large_layer: Size = 2 << 20,
  bytes_per_sync: Size = 8 << 20,  // Syncing as we go leaves little for the last sync to wait for.
}

// Layers count from 0, and a job has those from `first` up to but not including `end`.
pub type Job =
  | list(first: Int, end: Int)
  | cut(first: Int, end: Int, slopes: Frozen<List<Slope>>)
  | hollow(first: Int, layers: List<Stencil>, window: List<Frozen<Region>>)
  | drain(first: Int, layers: List<Stencil>, round: Round)
  | sift(first: Int, layers: List<Stencil>, sieve: Sieve)
  | write(first: Int, layers: List<Stencil>, beneath: Region?, offset: Int)

// What a thread that asks for work is told, unless it has to wait.
pub type Next<T> = start(T) | stop

// A layer's number here counts from 1.
pub data Picture { layer: Int, png: List<u8> }

pub type Outcome =
  | listed(first: Int, slopes: List<Slope>)
  | cut(first: Int, layers: List<Stencil>)
  | hollowed(first: Int, layers: List<Stencil>)
  | drained(first: Int, layers: List<Stencil>, round: Round)
  | sifted(first: Int, layers: List<Stencil>, sieve: Sieve)
  | written(first: Int, totals: Totals, steps: List<Step>, pictures: List<Picture>, size: Int)

// Each layer of a print as it's cut, hollowed, drained and written. The agenda never has them all,
// so its claims are about every such print that fits the outcomes that it's been given.
pub data Layers {
  cut: List<Stencil>,
  hollowed: List<Stencil>,
  drained: List<Stencil>,
  finished: List<Stencil>,
}

pub spec fn are_from(layers: [Stencil], all: [Stencil], first: Int) -> Bool {
  0 <= first <= all.size - layers.size and every i, layer in layers { layer == all[first + i] }
}

pub spec fn are_solids_from(solids: [Frozen<Region>], all: [Stencil], first: Int) -> Bool {
  0 <= first <= all.size - solids.size
    and every i, solid in solids { solid == all[first + i].solid }
}

pub spec fn is_beneath(lit: Region?, all: [Stencil], first: Int) -> Bool {
  first == 0 or 0 < first <= all.size and lit == all[first - 1].lit
}

pub spec fn is_offset_of(offset: Int, all: [Stencil], first: Int) -> Bool {
  0 <= first <= all.size
    and offset == mask_file.header_size + all[..first].sum(layer => layer.bytes.size)
}

pub spec fn is_total_from(totals: Totals, all: [Stencil], first: Int) -> Bool {
  0 <= first <= first + totals.layer_count <= all.size
    and totals.exposure
      == all[first..first + totals.layer_count].sum(layer => exposure_from(layer.runs(), 0))
}

// Whether a job has the right layers, and the right ones around them.
pub spec fn Job.is_of(self, all: Layers, depth: Int) -> Bool {
  match self {
    :list(_, _) | :cut(_, _, _) => true
    :hollow(first, layers, window) => are_from(layers, all.cut, first)
      and window.size == layers.size + 2 * depth
      and are_solids_from(window, all.cut, first - depth)
    :drain(first, layers, _) => are_from(layers, all.hollowed, first)
    :sift(first, layers, _) => are_from(layers, all.drained, first)
    :write(first, layers, beneath, offset) => are_from(layers, all.finished, first)
      and is_beneath(beneath, all.finished, first)
      and is_offset_of(offset, all.finished, first)
  }
}

pub spec fn Outcome.is_of(self, all: Layers) -> Bool {
  match self {
    :listed(_, _) => true
    :cut(first, layers) => are_from(layers, all.cut, first)
    :hollowed(first, layers) => are_from(layers, all.hollowed, first)
    :drained(first, layers, _) => are_from(layers, all.drained, first)
    :sifted(first, layers, _) => are_from(layers, all.finished, first)
    :written(first, totals, _, _, _) => is_total_from(totals, all.finished, first)
  }
}

// Writing waits if the disk falls this far behind with the pictures.
const max_unsaved_pictures = 16

// Takes layers in any order, and holds them until all those before have come.
type Line { first: Int = 0, ready: List<Stencil> = [], early: Map<Int, List<Stencil>> = Map() }

fn Line.end(self) -> Int { @first + @ready.size }

spec fn Line.follows(self, all: [Stencil]) -> Bool {
  are_from(@ready, all, @first) and every first, layers in @early { are_from(layers, all, first) }
}

fn Line.put(edit self, first: Int, take layers: List<Stencil>) {
  claim @first == old @first
  claim every all: List<Stencil> {
    if (old self).follows(all) and are_from(old layers, all, first) { @follows(all) }
  }

  @early[first] = layers
  while @early.swap_remove(@end()) is some(next) {
    invariant every all: List<Stencil> {
      if (old self).follows(all) and are_from(old layers, all, first) { @follows(all) }
    }

    @ready.append(next)
  }
}

fn Line.take_first(edit self, count: Size) -> List<Stencil> {
  require count <= @ready.size
  claim @first == old @first + count, result.size == count
  claim every all: List<Stencil> {
    if (old self).follows(all) { @follows(all) and are_from(result, all, old @first) }
  }

  rest = @ready.split_off(count)
  @first += count
  replace(edit @ready, rest)
}

// What's done with the layers once they're hollowed. A round that only looks at them writes
// nothing.
type Course = write | look | drain_and_write

pub port type Agenda {
  layer_count: Int,
  depth: Size?,  // How many layers the wall reaches up and down, if the model is to be hollowed.
  pace: Pace,
  cores: Int,
  course: Course,
  is_sifted: Bool,

  next_band: Int = 0,
  bands: Map<Int, Frozen<List<Slope>>> = Map(),  // By their first layers.
  next_cut: Int = 0,
  are_layers_large: Bool = true,  // Judging by the last ones that were cut.
  to_hollow: Line = Line {},
  below: List<Frozen<Region>> = [],  // The solid parts of the last layers to leave `to_hollow`.
  to_drain: Line = Line {},
  round: Round?,  // It takes the layers in order, so it's lent to one job at a time.
  drained: Int = 0,
  to_sift: Line = Line {},
  sieve: Sieve?,  // It's lent in the same way.
  to_write: Line = Line {},
  beneath: Region? = none,  // What's lit in the last layer to leave `to_write`.
  offset: Int = mask_file.header_size,
  early_totals: Map<Int, Totals> = Map(),
  totals: Totals = Totals(),
  census: Census,
  pictures: Deque<Picture> = Deque(),
  unsynced: Int = 0,
}

// Whether it's a print of the agenda's size, whose layers near the plate and the top stay whole.
pub spec fn Agenda.allows(self, all: Layers) -> Bool {
  all.cut.size == @layer_count
    and all.hollowed.size == @layer_count
    and all.drained.size == @layer_count
    and all.finished.size == @layer_count
    and (@course is not :write or all.drained == all.hollowed)
    and (@is_sifted or all.finished == all.drained)
    and every n in 0..@layer_count {
      @depth is some(depth) and depth <= n < @layer_count - depth or all.hollowed[n] == all.cut[n]
    }
}

pub spec fn Agenda.reach(self) -> Int { @depth else 0 }

// Whether all that the agenda holds is in its place in a print.
pub spec fn Agenda.follows(self, all: Layers) -> Bool {
  @allows(all)
    and @to_hollow.follows(all.cut)
    and @below.size == min(@to_hollow.first, @reach())
    and are_solids_from(@below, all.cut, @to_hollow.first - @below.size)
    and @to_drain.follows(all.hollowed)
    and @to_sift.follows(all.drained)
    and @to_write.follows(all.finished)
    and is_beneath(@beneath, all.finished, @to_write.first)
    and is_offset_of(@offset, all.finished, @to_write.first)
    and is_total_from(@totals, all.finished, 0)
    and every first, totals in @early_totals { is_total_from(totals, all.finished, first) }
}

pub fn new(
  machine: Printer,
  layer_count: Int,
  depth: Size?,
  cores: Int,
  pace: Pace = Pace {},
  take round: Round? = none,
  take sieve: Sieve? = none,
) -> Agenda {
  claim result.reach() == (depth else 0),
    every all: Layers {
      if result.allows(all) { result.follows(all) }
    }

  course: Course = match round {
    none => :write
    some(each) => if each.is_written() { :drain_and_write } else { :look }
  }

  Agenda {
    layer_count,
    depth,
    cores,
    pace,
    course,
    is_sifted: sieve is not none,
    round,
    sieve,
    census: Census(machine),
  }
}

pub fn Agenda.report(self, machine: Printer) -> Report {
  claim result.totals == @totals
  claim every all: Layers {
    if @follows(all) { is_total_from(result.totals, all.finished, 0) }
  }

  Report {
    machine,
    totals: @totals,
    specks: @sieve?.specks(),
    drainage: @round?.drainage(),
    pockets: @census.pockets,
  }
}

// Returns the round that follows one which only looked.
pub fn Agenda.next_round(edit self) -> Round {
  require @is_finished()

  (@round.take() else panic("no job has the round")).next()
}

fn Agenda.finished(self) -> Int {
  if @course is :look { @drained } else { @totals.layer_count }
}

fn Agenda.is_finished(self) -> Bool { @finished() == @layer_count }

// Large layers are taken a few at a time, which keeps fewer of them in memory.
fn Agenda.job_size(self, most: Size) -> Int {
  if @are_layers_large { most.ceil_div(4) } else { most }
}

// Returns none if nothing can be done until another job has been.
pub fn Agenda.next_job(edit self) -> Next<Job>? {
  claim every all: Layers {
    if (old self).follows(all) {
      @follows(all) and if result is some(:start(job)) { job.is_of(all, @reach()) }
    }
  }

  claim every all: Layers {
    if @follows(all) and @course is not :look and result is some(:stop) {
      @totals.layer_count == all.finished.size
    }
  }

  if @is_finished() { return :stop }
  :start(
    try (@next_drain()
      else @next_sift()
      else @next_write()
      else @next_hollow()
      else @next_listing()
      else @next_cutting())
  )
}

// Only one core can do this at a time, so it never waits for other jobs.
fn Agenda.next_drain(edit self) -> Job? {
  claim every all: Layers {
    if (old self).follows(all) {
      @follows(all) and if result is some(job) { job.is_of(all, @reach()) }
    }
  }

  (first, count) = (@to_drain.first, min(@to_drain.ready.size, @job_size(@pace.drain)))
  if count == 0 { return none }
  round = try @round.take()
  Job.drain(first, @to_drain.take_first(count), round)
}

// The same goes for this.
fn Agenda.next_sift(edit self) -> Job? {
  claim every all: Layers {
    if (old self).follows(all) {
      @follows(all) and if result is some(job) { job.is_of(all, @reach()) }
    }
  }

  (first, count) = (@to_sift.first, min(@to_sift.ready.size, @job_size(@pace.sift)))
  if count == 0 { return none }
  sieve = try @sieve.take()
  Job.sift(first, @to_sift.take_first(count), sieve)
}

fn Agenda.next_write(edit self) -> Job? {
  claim every all: Layers {
    if (old self).follows(all) {
      @follows(all) and if result is some(job) { job.is_of(all, @reach()) }
    }
  }

  count = min(@to_write.ready.size, @job_size(@pace.write))
  if count == 0 or @pictures.size >= max_unsaved_pictures { return none }

  (first, offset) = (@to_write.first, @offset)
  layers = @to_write.take_first(count)
  @offset += layers.sum(layer => layer.bytes.size)
  beneath = replace(edit @beneath, layers[count - 1].lit)

  Job.write(first, layers, beneath, offset)
}

fn Agenda.next_hollow(edit self) -> Job? {
  claim every all: Layers {
    if (old self).follows(all) {
      @follows(all) and if result is some(job) { job.is_of(all, @reach()) }
    }
  }

  depth = try @depth
  first = @to_hollow.first
  count = min(@job_size(@pace.hollow), @layer_count - depth - first)
  if first < depth or count <= 0 or @to_hollow.ready.size < count + depth { return none }

  window = @below + @to_hollow.ready[..count + depth].map(layer => layer.solid)
  layers = @take_to_hollow(count, depth)
  @pass_whole_layers(depth)
  Job.hollow(first, layers, window)
}

fn Agenda.take_to_hollow(edit self, count: Size, depth: Size) -> List<Stencil> {
  proved require @depth == depth
  claim result.size == count
  claim every all: Layers {
    if (old self).follows(all) {
      @follows(all) and are_from(result, all.cut, old @to_hollow.first)
    }
  }

  layers = @to_hollow.take_first(count)
  @below.append(layers.map(layer => layer.solid))
  @below.remove_range(0, max(@below.size - depth, 0))
  layers
}

// A band is listed while there are still cuts for the other cores to start.
fn Agenda.next_listing(edit self) -> Job? {
  first = @next_band
  if first == @layer_count or first - @next_cut >= @cores * @pace.cut { return none }
  @next_band = min(first + @pace.band, @layer_count)
  Job.list(first, @next_band)
}

fn Agenda.next_cutting(edit self) -> Job? {
  first = @next_cut
  if first == @layer_count or first - @finished() >= @lead() { return none }

  band_start = first - first % @pace.band
  slopes = copy try @bands.get(band_start)
  band_end = min(band_start + @pace.band, @layer_count)
  @next_cut = min(first + @job_size(@pace.cut), band_end)
  if @next_cut == band_end { @bands.swap_remove(band_start) }
  Job.cut(first, @next_cut, slopes)
}

// How far cutting may get ahead of writing. It's enough to keep every core busy.
fn Agenda.lead(self) -> Int {
  hollowing = if @depth is some(depth) { depth + @cores * @job_size(@pace.hollow) } else { 0 }
  hollowing + 2 * @cores * @job_size(@pace.cut)
}

pub fn Agenda.complete(edit self, take outcome: Outcome) {
  claim every all: Layers {
    if (old self).follows(all) and (old outcome).is_of(all) { @follows(all) }
  }

  match take outcome {
    :listed(first, slopes) => @bands[first] = Frozen.of(slopes)
    :cut(first, layers) => {
      @are_layers_large = layers.any(layer => layer.bytes.size >= @pace.large_layer)
      if @depth is some(depth) {
        @to_hollow.put(first, layers)
        @pass_whole_layers(depth)
      } else {
        @pass_on(first, layers)
      }
    }
    :hollowed(first, layers) => @pass_on(first, layers)
    :drained(first, layers, round) => {
      (@round, @drained) = (round, first + layers.size)
      if @course is not :look { @pass_drained(first, layers) }
    }
    :sifted(first, layers, sieve) => {
      @sieve = sieve
      @to_write.put(first, layers)
    }
    :written(first, totals, steps, pictures, size) => {
      @add_totals(first, totals)
      @census.put(first, steps)
      for picture in take pictures { @pictures.push_back(picture) }
      @unsynced += size
    }
  }
}

// Takes layers that need no more hollowing.
fn Agenda.pass_on(edit self, first: Int, take layers: List<Stencil>) {
  claim every all: Layers {
    if (old self).follows(all) and are_from(old layers, all.hollowed, first) { @follows(all) }
  }

  if @course is :write { @pass_drained(first, layers) } else { @to_drain.put(first, layers) }
}

// Takes layers that need no more draining.
fn Agenda.pass_drained(edit self, first: Int, take layers: List<Stencil>) {
  claim every all: Layers {
    if (old self).follows(all) and are_from(old layers, all.drained, first) { @follows(all) }
  }

  if @is_sifted { @to_sift.put(first, layers) } else { @to_write.put(first, layers) }
}

fn Agenda.add_totals(edit self, first: Int, take totals: Totals) {
  claim every all: Layers {
    if (old self).follows(all) and is_total_from(old totals, all.finished, first) { @follows(all) }
  }

  @early_totals[first] = totals
  while @early_totals.swap_remove(@totals.layer_count) is some(next) {
    invariant every all: Layers {
      if (old self).follows(all) and is_total_from(old totals, all.finished, first) {
        @follows(all)
      }
    }

    @totals.append(next)
  }
}

// The plate and the air above the model are both outside, so the layers near them stay whole.
fn Agenda.pass_whole_layers(edit self, depth: Size) {
  proved require @depth == depth
  claim every all: Layers {
    if (old self).follows(all) { @follows(all) }
  }

  first = @to_hollow.first
  if depth <= first < @layer_count - depth { return }
  count = if first < depth {
    min(depth - first, @to_hollow.ready.size)
  } else {
    @to_hollow.ready.size
  }

  if count > 0 { @pass_on(first, @take_to_hollow(count, depth)) }
}

// Saving pictures and syncing are mostly waiting for the disk, so each has a thread of its own.
pub fn Agenda.next_picture(edit self) -> Next<Picture>? {
  claim every all: Layers {
    if (old self).follows(all) { @follows(all) }
  }

  if @pictures.pop_front() is some(picture) { return :start(picture) }
  if @is_finished() { :stop } else { none }
}

pub fn Agenda.next_sync(edit self) -> Next<()>? {
  claim every all: Layers {
    if (old self).follows(all) { @follows(all) }
  }

  if @is_finished() { return :stop }
  if @unsynced < @pace.bytes_per_sync { return none }
  @unsynced = 0
  :start(())
}
