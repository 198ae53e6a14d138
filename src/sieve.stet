// Leaves out specks: islands that are too small to put a support under.
//
// A speck that's left out holds nothing up, so a patch that rested on it may be a speck too. That's
// why the layers are taken in order, and each is judged against the last as that will be written.
import ./islands
import ./region { Region, Span }
import ./stencil { Stencil }

// The most pixels that a speck has.
pub type SpeckSize = Int where 1 <= it <= 1000, "has to be a whole number from 1 to 1000"

pub type Sieve {
  most: SpeckSize,
  beneath: Region? = none,  // What's still lit in the last layer.
  count: Int = 0,
}

pub fn Sieve.new(most: SpeckSize) -> Sieve { Sieve { most } }

// Takes each of the print's layers in turn. The plate holds the first.
pub fn Sieve.sift(edit self, edit layer: Stencil) {
  if @beneath is some(below) {
    var spans = List<Span>()
    for island in islands.find(layer.lit, below) {
      if island.pixels > @most { continue }
      spans.extend(island.spans)
      @count += 1
    }

    layer.paint(Region.of_spans(spans), 0)
  }

  @beneath = layer.lit
}

// The report's line.
pub fn Sieve.text(self) -> Text { "specks: {@count}\n" }
