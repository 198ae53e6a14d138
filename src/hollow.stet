// Hollows layers as they arrive, keeping only those within the wall thickness of the current ones.
import parallel
import ./ball { Ball }
import ./cavity
import ./discs { Discs }
import ./region { Region }
import ./stencil { Stencil }

pub type Hollower {
  shape: Discs,
  width: u16,
  layer_count: Int,
  finished: Int = 0,                  // The number of layers that have been returned.
  waiting: List<Stencil> = [],        // The layers after those.
  window: List<Frozen<Region>> = [],  // The solid parts of the layers from `window_start` on.
  window_start: Int = 0,
}

pub fn Hollower.new(take ball: Ball, width: u16, layer_count: Int) -> Hollower {
  Hollower { shape: Discs(ball), width, layer_count }
}

// Takes the next layers, and returns those that can now be hollowed. The last layer brings out all
// the rest.
pub fn Hollower.add(edit self, take layers: List<Stencil>) -> List<Stencil> {
  @window.append(layers.map(layer => Frozen.of(layer.solid)))
  @waiting.append(layers)

  is_last = @finished + @waiting.size == @layer_count
  ready = if is_last { @waiting.size } else { max(@waiting.size - @shape.ball.layers(), 0) }
  shells =
    parallel.filled_by(ready.ceil_div(32), i => @shells(32 * i, min(32 * (i + 1), ready))).flatten()
  @waiting.remove_range(0, ready)
  @finished += ready

  still_needed = max(@finished - @shape.ball.layers(), 0)
  @window.remove_range(0, still_needed - @window_start)
  @window_start = still_needed
  shells
}

// The plate and the air above the model are both outside, so the layers near them stay whole.
fn Hollower.shells(self, first: Int, end: Int) -> List<Stencil> {
  depth = @shape.ball.layers()
  (low, high) = (max(@finished + first, depth), min(@finished + end, @layer_count - depth))
  if low >= high { return copy @waiting[first..end] }
  cavities =
    cavity.find(@window[low - depth - @window_start..high + depth - @window_start], @shape, @width)
  List.filled_by(end - first, i => {
    layer = @waiting[first + i]
    if cavities.get(@finished + first + i - low) is some(holes) {
      layer.without(holes)
    } else {
      layer
    }
  })
}
