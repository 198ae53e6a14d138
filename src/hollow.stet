// Hollows layers as they arrive, keeping only those within the wall thickness of the current ones.
import parallel
import ./ball { Ball }
import ./cavity
import ./mask { Region }
import ./stencil { Stencil }

pub type Hollower {
  ball: Ball,
  height: Int,
  layer_count: Int,
  finished: Int = 0,            // The number of layers that have been returned.
  waiting: List<Stencil> = [],  // The layers after those.
  window: List<Region> = [],    // The solid parts of the layers from `window_start` on.
  window_start: Int = 0,
}

pub fn Hollower.new(take ball: Ball, height: Int, layer_count: Int) -> Hollower {
  Hollower { ball, height, layer_count }
}

// Takes the next layers, and returns those that can now be hollowed. The last layer brings out all
// the rest.
pub fn Hollower.add(edit self, take layers: List<Stencil>) -> List<Stencil> {
  @window.append(parallel.map(layers, layer => cavity.by_rows(layer.solid, @height)))
  @waiting.append(layers)

  is_last = @finished + @waiting.size == @layer_count
  ready = if is_last { @waiting.size } else { max(@waiting.size - @ball.layers(), 0) }
  shells = parallel.filled_by(ready, i => @shell_of(@waiting[i], @finished + i))
  @waiting.remove_range(0, ready)
  @finished += ready

  still_needed = max(@finished - @ball.layers(), 0)
  @window.remove_range(0, still_needed - @window_start)
  @window_start = still_needed
  shells
}

// The plate and the air above the model are both outside, so the layers near them stay whole.
fn Hollower.shell_of(self, layer: Stencil, index: Int) -> Stencil {
  (low, high) = (index - @ball.layers(), index + @ball.layers())
  if low < 0 or high >= @layer_count { return layer }
  layer.without(cavity.find(@window[low - @window_start..high + 1 - @window_start], @ball))
}
