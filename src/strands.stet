// Finds the tall strands: groups of left-out pixels that join side to side or up and down.
//
// It keeps only those that reach the last layer, and a short one is forgotten as soon as it ends.
import ./groups { NoNotes, Tracker }
import ./listing { Entry }
import ./printer { Length }
import ./region { Region }
import ./section { Section }

pub type Strands {
  layer_height: Length,
  tracker: Tracker<NoNotes> = Tracker(Section.of(Region([]))),
  tall: List<Entry> = [],
}

pub fn Strands.new(layer_height: Length) -> Strands { Strands { layer_height } }

// Takes what's left out of each of the print's layers in turn.
pub fn Strands.add(edit self, left_out: Region) {
  for (strand, _) in @tracker.add(Section.of(left_out)) {
    if @layer_height * (strand.top + 1 - strand.first.layer) > 1 { @tall.push(Entry.of(strand)) }
  }
}

// Those that are over 1 mm tall, counting any that reach the top layer.
pub fn Strands.all_tall(self) -> List<Entry> {
  var ended = copy self
  ended.add(Region([]))
  take ended.tall
}
