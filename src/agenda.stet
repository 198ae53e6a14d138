// Decides which job a free core does next, and passes each job's result on to those that need it.
//
// A layer is listed in a band, cut, perhaps hollowed, and then written. Later steps come first, and
// no layer is cut too far ahead of the oldest that's unwritten, so only a rolling window is in
// memory.
import ./band { Slope }
import ./mask_file
import ./region { Region }
import ./report { Report }
import ./stencil { Stencil }

// The most layers that each kind of job takes, and the number of bytes that makes a layer large.
pub data Pace {
  band: Size = 16,
  cut: Size = 4,
  hollow: Size = 32,
  write: Size = 4,
  large_layer: Size = 2 << 20,
}

// Layers count from 0, and a job has those from `first` up to but not including `end`.
pub type Job =
  | list(first: Int, end: Int)
  | cut(first: Int, end: Int, slopes: Frozen<List<Slope>>)
  | hollow(first: Int, layers: List<Stencil>, window: List<Frozen<Region>>)
  | write(first: Int, layers: List<Stencil>, beneath: Region?, offset: Int)

// What a thread that asks for work is told, unless it has to wait.
pub type Next<T> = start(T) | stop

// A layer's number here counts from 1.
pub data Picture { layer: Int, png: List<u8> }

pub type Outcome =
  | listed(first: Int, slopes: List<Slope>)
  | cut(first: Int, layers: List<Stencil>)
  | hollowed(first: Int, layers: List<Stencil>)
  | written(first: Int, totals: Report, pictures: List<Picture>, size: Int)

// Syncing as we go leaves little for the last sync to wait for.
const bytes_per_sync = 8 << 20

// Writing waits if the disk falls this far behind with the pictures.
const max_unsaved_pictures = 16

// Takes layers in any order, and holds them until all those before have come.
type Line { first: Int = 0, ready: List<Stencil> = [], early: Map<Int, List<Stencil>> = Map() }

fn Line.end(self) -> Int { @first + @ready.size }

fn Line.put(edit self, first: Int, take layers: List<Stencil>) {
  @early[first] = layers
  while @early.swap_remove(@end()) is some(next) { @ready.append(next) }
}

fn Line.take_first(edit self, count: Size) -> List<Stencil> {
  rest = @ready.split_off(count)
  @first += count
  replace(edit @ready, rest)
}

pub port type Agenda {
  layer_count: Int,
  depth: Int?,  // How many layers the wall reaches up and down, if the model is to be hollowed.
  pace: Pace,
  cores: Int,

  next_band: Int = 0,
  bands: Map<Int, Frozen<List<Slope>>> = Map(),  // By their first layers.
  next_cut: Int = 0,
  are_layers_large: Bool = true,  // Judging by the last ones that were cut.
  to_hollow: Line = Line {},
  below: List<Frozen<Region>> = [],  // The solid parts of the last layers to leave `to_hollow`.
  to_write: Line = Line {},
  beneath: Region? = none,  // What's lit in the last layer to leave `to_write`.
  offset: Int = mask_file.header_size,
  early_totals: Map<Int, Report> = Map(),
  totals: Report = Report(),
  pictures: Deque<Picture> = Deque(),
  unsynced: Int = 0,
}

pub fn new(layer_count: Int, depth: Int?, cores: Int, pace: Pace = Pace {}) -> Agenda {
  Agenda { layer_count, depth, cores, pace }
}

pub fn Agenda.report(self) -> Report { @totals }

fn Agenda.is_written(self) -> Bool { @totals.layer_count == @layer_count }

// Large layers are taken a few at a time, which keeps fewer of them in memory.
fn Agenda.job_size(self, most: Size) -> Int {
  if @are_layers_large { most.ceil_div(4) } else { most }
}

// Returns none if nothing can be done until another job has been.
pub fn Agenda.next_job(edit self) -> Next<Job>? {
  if @is_written() { return :stop }
  :start(try (@next_write() else @next_hollow() else @next_listing() else @next_cutting()))
}

fn Agenda.next_write(edit self) -> Job? {
  count = min(@to_write.ready.size, @job_size(@pace.write))
  if count == 0 or @pictures.size >= max_unsaved_pictures { return none }

  (first, offset) = (@to_write.first, @offset)
  layers = @to_write.take_first(count)
  @offset += layers.sum(layer => layer.bytes.size)
  beneath = replace(edit @beneath, layers[count - 1].lit)
  Job.write(first, layers, beneath, offset)
}

fn Agenda.next_hollow(edit self) -> Job? {
  depth = try @depth
  first = @to_hollow.first
  count = min(@job_size(@pace.hollow), @layer_count - depth - first)
  if first < depth or count <= 0 or @to_hollow.ready.size < count + depth { return none }

  window = @below + @to_hollow.ready[..count + depth].map(layer => layer.solid)
  layers = @take_to_hollow(count, depth)
  @pass_whole_layers(depth)
  Job.hollow(first, layers, window)
}

fn Agenda.take_to_hollow(edit self, count: Size, depth: Size) -> List<Stencil> {
  layers = @to_hollow.take_first(count)
  for layer in layers { @below.push(layer.solid) }
  @below.remove_range(0, max(@below.size - depth, 0))
  layers
}

// A band is listed while there are still cuts for the other cores to start.
fn Agenda.next_listing(edit self) -> Job? {
  first = @next_band
  if first == @layer_count or first - @next_cut >= @cores * @pace.cut { return none }
  @next_band = min(first + @pace.band, @layer_count)
  Job.list(first, @next_band)
}

fn Agenda.next_cutting(edit self) -> Job? {
  first = @next_cut
  if first == @layer_count or first - @totals.layer_count >= @lead() { return none }

  band_start = first - first % @pace.band
  slopes = copy try @bands.get(band_start)
  band_end = min(band_start + @pace.band, @layer_count)
  @next_cut = min(first + @job_size(@pace.cut), band_end)
  if @next_cut == band_end { @bands.swap_remove(band_start) }
  Job.cut(first, @next_cut, slopes)
}

// How far cutting may get ahead of writing. It's enough to keep every core busy.
fn Agenda.lead(self) -> Int {
  hollowing = if @depth is some(depth) { depth + @cores * @job_size(@pace.hollow) } else { 0 }
  hollowing + 2 * @cores * @job_size(@pace.cut)
}

pub fn Agenda.complete(edit self, take outcome: Outcome) {
  match take outcome {
    :listed(first, slopes) => @bands[first] = Frozen.of(slopes)
    :cut(first, layers) => {
      @are_layers_large = layers.any(layer => layer.bytes.size >= @pace.large_layer)
      if @depth is some(depth) {
        @to_hollow.put(first, layers)
        @pass_whole_layers(depth)
      } else {
        @to_write.put(first, layers)
      }
    }
    :hollowed(first, layers) => @to_write.put(first, layers)
    :written(first, totals, pictures, size) => {
      @early_totals[first] = totals
      while @early_totals.swap_remove(@totals.layer_count) is some(next) { @totals.append(next) }
      for picture in take pictures { @pictures.push_back(picture) }
      @unsynced += size
    }
  }
}

// The plate and the air above the model are both outside, so the layers near them stay whole.
fn Agenda.pass_whole_layers(edit self, depth: Size) {
  first = @to_hollow.first
  if depth <= first < @layer_count - depth { return }
  count = if first < depth {
    min(depth - first, @to_hollow.ready.size)
  } else {
    @to_hollow.ready.size
  }

  if count > 0 { @to_write.put(first, @take_to_hollow(count, depth)) }
}

// Saving pictures and syncing are mostly waiting for the disk, so each has a thread of its own.
pub fn Agenda.next_picture(edit self) -> Next<Picture>? {
  if @pictures.pop_front() is some(picture) { return :start(picture) }
  if @is_written() { :stop } else { none }
}

pub fn Agenda.next_sync(edit self) -> Next<()>? {
  if @is_written() { return :stop }
  if @unsynced < bytes_per_sync { return none }
  @unsynced = 0
  :start(())
}
