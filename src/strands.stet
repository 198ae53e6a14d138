// Lists the tall strands: groups of left-out pixels that join side to side or up and down.
//
// It keeps only those that reach the last layer, and a short one is forgotten as soon as it ends.
import ./groups { Group, NoNotes, Tracker }
import ./printer { Length }
import ./region { Region }
import ./section { Section }

pub type Strands {
  layer_height: Length,
  tracker: Tracker<NoNotes> = Tracker(Section.of(Region([]))),
  tall: List<Group> = [],
}

pub fn Strands.new(layer_height: Length) -> Strands { Strands { layer_height } }

// Takes what's left out of each of the print's layers in turn.
pub fn Strands.add(edit self, left_out: Region) {
  for (strand, _) in @tracker.add(Section.of(left_out)) {
    if @layer_height * (strand.top + 1 - strand.first.layer) > 1 { @tall.push(strand) }
  }
}

// The report's lines.
pub fn Strands.text(self) -> Text {
  // Some may reach the top layer.
  var ended = copy self, text = ""
  ended.add(Region([]))
  for Group { first, top, pixels } in ended.tall.sorted_by(strand => strand.first) {
    noun = if pixels == 1 { "pixel" } else { "pixels" }
    at = "({region.column(first.place)}, {region.row(first.place)})"
    text.add("layers {first.layer + 1}-{top + 1}: {pixels} {noun} at {at}\n")
  }

  text
}
