// A list of ids that's kept for long and seldom read. A List<Text> takes 24 bytes more for each id,
// and a rounded-up allocation too, which nearly doubles the memory of a typical event.
import bytes

pub type PackedIds { encoded: List<u8>, ids: ProofOnly<List<Text>>, pub readonly size: Size }
  claim bytes.spells(@encoded, @ids) and @size == @ids.size

pub fn PackedIds.new(ids: List<Text>) -> PackedIds {
  claim result.size == ids.size and every id: Text { result.has(id) == ids.has(id) }

  // An id's size takes two bytes at most, and the list's takes nine. A list that had to grow would
  // keep spare room, and need more still while it grew.
  var encoded = List<u8>()
  encoded.reserve_exact(ids.sum(id => id.size + 2) + 9)
  bytes.encode_to(ids, edit encoded)
  PackedIds { encoded, ids: proof_only(ids), size: ids.size }
}

pub spec fn PackedIds.has(self, id: Text) -> Bool { @ids.has(id) }

// It's saved, and shown to callers, as a plain list.
pub PackedIds is StandIn {
  fn stand_in(self) -> List<Text> {
    claim every id: Text { result.has(id) == @has(id) }

    bytes.try_decode<List<Text>>(@encoded) else panic("these bytes were encoded from a list")
  }

  fn from_stand_in(take ids: List<Text>) -> PackedIds? { PackedIds(ids) }
}

test "packed ids are written and read just as their list is" (ids: List<Text>) {
  expect bytes.encode(PackedIds(ids)) == bytes.encode(ids)
  expect bytes.try_decode<PackedIds>(bytes.encode(ids))?.stand_in() == ids
}
