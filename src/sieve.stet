// Leaves out specks: islands that are too small to put a support under.
//
// A speck that's left out holds nothing up, so a patch that rested on it may be a speck too. That's
// why the layers are taken in order, and each is judged against the last as that will be written.
import ./islands { area_of, float_alone }
import ./printer { Length }
import ./region { Region, Span, is_in_any }
import ./report { Specks }
import ./stencil { Stencil }
import ./strands { Strands }

// The most pixels that a speck has.
pub type SpeckSize = Int where 1 <= it <= 1000, "has to be a whole number from 1 to 1000"

pub type Sieve {
  pub readonly most: SpeckSize,
  pub readonly beneath: Region? = none,  // What's still lit in the last layer.
  count: Int = 0,
  strands: Strands,
}

// Whether a pixel is in a whole patch, of at most so many pixels, that has nothing beneath it.
pub spec fn is_in_speck(lit: Region, beneath: Region, most: Int, at: Int) -> Bool {
  any spans: List<Span> {
    is_in_any(spans, at) and float_alone(spans, lit, beneath) and area_of(spans) <= most
  }
}

// Whether each pixel is as it was given, or else was in a speck and is black.
pub spec fn is_sifted_safely(layer: Stencil, given: Stencil, beneath: Region?, most: Int) -> Bool {
  every at: Int {
    layer.gray(at) == given.gray(at)
      or layer.gray(at) == 0 and beneath is some(below) and is_in_speck(given.lit, below, most, at)
  }
}

pub fn Sieve.new(most: SpeckSize, layer_height: Length) -> Sieve {
  Sieve { most, strands: Strands(layer_height) }
}

// Takes each of the print's layers in turn. The plate holds the first.
pub fn Sieve.sift(edit self, edit layer: Stencil) {
  claim is_sifted_safely(layer, old layer, old @beneath, @most)
  claim @most == old @most, @beneath == layer.lit

  // Whatever is made black is counted toward the strands.
  claim before Stencil.paint(_, area, _) { Strands.add(left_out: area) called }

  var spans = List<Span>()
  if @beneath is some(below) {
    for island in islands.find(layer.lit, below) {
      invariant every at: Int {
        if is_in_any(spans, at) { is_in_speck(layer.lit, below, @most, at) }
      }

      if island.pixels > @most { continue }
      spans.extend(island.spans)
      @count += 1
    }
  }

  specks = Region.of_spans(spans)
  @strands.add(specks)
  layer.paint(specks, 0)
  @beneath = layer.lit
}

// The harm that mustn't happen: a pixel is lost though something would have held it.
pub proof fn what_is_held_is_kept(
  layer: Stencil,
  given: Stencil,
  beneath: Region?,
  most: Int,
  at: Int,
) {
  require is_sifted_safely(layer, given, beneath, most)
  require if beneath is some(below) { region.spans_have(below.borders, at) }
  claim layer.gray(at) == given.gray(at)
}

pub fn Sieve.specks(self) -> Specks { Specks { count: @count, tall_strands: @strands.all_tall() } }
