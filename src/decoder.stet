// Finds a layout's fields in a file. Damage is flagged, and never fails the decoding.
part decoder_fields, decoder_offsets, decoder_terms

import ./backlog { Backlog, Entry }
import ./budget { Budget }
import ./choices
import ./confirmation
import ./counts { Amount }
import ./document { Casing, Document, Fault, Field, FieldId, Problem, Stop }
import ./flags
import ./framing { Bound, Breach, Frame }
import ./layout { Choice, Count, Layout, Offset, RecordId, TypeId }
import ./leeway { Leeway }
import ./placement
import ./readings { Reading, Readings }
import ./sharing { Key, Sharer }
import ./surroundings { Surroundings }
import ./wild { Extent, WildCounts }

type Decoder {
  file: Document,
  wild_limit: Size,
  wild_counts: WildCounts,
  at: Size = 0,
  leeway: Leeway = Leeway {},  // of the field that's being read
  adopted_parts: Size = 0,     // how many fields are inside the originals that have been adopted
  target_shapes: Set<TypeId>,
  readings: Readings = Readings.new(),  // of the fields that have those shapes
  links: List<Link> = [],
  sharers: List<Sharer> = [],
  breaches: List<Breach> = [],
}
  claim @at <= @file.bytes.size
  claim every key, reading in @readings.first { @is_reading_of(reading, key) }
  claim every place, others in @readings.later {
    every reading in others { @is_reading_of(reading, place.0) }
  }
  claim every link in @links { @file.is_offset(link.field, link.offset) }
  claim every id: FieldId, _ in @file.fields {
    if @file.is_whole_offset(id) {
      any link in @links { link.field == id }
    }
  }
  claim if @file.problems.is_empty() {
    every field in @file.fields { field.state is not :stopped(_) }
  }

pub fn decode(
  take layout: Layout,
  take bytes: List<u8>,
  spare_bytes: Size = budget.usual_spare_bytes,
  wild_limit: Size = wild.usual_limit,
  behind_limit: Size = budget.usual_behind_limit,
) -> Document {
  // No file hangs the decoder, wherever its offsets point.
  claim terminates
  claim result.bytes == old bytes and identical(result.layout, old layout)
  claim result.fields.size > 0 and every field in result.fields { field.state is not :open }
  claim result.has_sorted_problems()

  // A file is never said to have no problems if something in it couldn't be read.
  claim if result.problems.is_empty() {
    every field in result.fields { field.is_complete() }
  }

  // No offset is passed over in silence.
  claim every id: FieldId, _ in result.fields {
    if result.is_whole_offset(id) { result.is_settled(id) or result.shows_flag(id) }
  }

  allowance = Budget.new(bytes.size, spare_bytes, behind_limit)
  var decoder = read_file(layout, bytes, allowance, wild_limit)
  flags.finish(take decoder.file, decoder.sharers, decoder.breaches)
}

// A count may be confirmed only after its field was held back, and then reading starts again.
// That's rare, and can happen just once for each type at each place.
fn read_file(
  take layout: Layout,
  take bytes: List<u8>,
  allowance: Budget,
  wild_limit: Size,
) -> Decoder {
  claim result.file.bytes == old bytes and identical(result.file.layout, old layout)
  claim result.is_idle() and every link in result.links { result.file.is_settled(link.field) }

  max_restarts = layout.types.size * (bytes.size + 1)
  target_shapes = layout.target_shapes()
  var file = Document.new(layout, bytes), confirmed = Set<Extent>()
  for _ in 0..=max_restarts {
    var decoder = Decoder {
      file,
      wild_limit,
      wild_counts: WildCounts.new(confirmed),
      target_shapes,
    }

    top = Slot { parent: none, scope: none, bound: Bound.of_file(decoder.file) }
    decoder.read_tree(decoder.file.layout.top_type(), top)
    decoder.follow_links(allowance)
    held_back = decoder.wild_counts.take_held_back()
    found = confirmation.find(decoder.file, held_back, decoder.sharers, decoder.breaches)
    if confirmed.has_all(found) { return decoder }

    confirmed.add_all(found)
    file = Document.new(decoder.file.layout, decoder.file.bytes)
  }

  panic("each restart confirms another count")
}

// Only a field with a context has counts that may need flags of their own.
fn Decoder.share(edit self, key: Key, sharer: Sharer) {
  if not key.context.is_empty() { @sharers.push(sharer) }
}
