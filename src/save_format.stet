// What a save holds, and its bytes: a mark, the body's size and checksum, and then the body.
import bytes { Bytes }
import crc
import ./atlas
import ./progress { Record }

// A save's bytes depend on the name of every field and case in it. So these two keep their old
// names: `level_number` is the App's `map_number`, and `maps` records its `progress`.
pub data Saved { level_number: Size, maps: List<Record> }
  where maps.size == atlas.maps.size and level_number < maps.size

Saved is Bytes { is_saved = true }

pub table Damage | message: LogLine {
  empty          | "is empty"
  cut_short      | "is cut short"
  changed        | "is damaged: its bytes have changed"
  other_version  | "is from another version of the game"
}

const mark = "FoldWalk"
const size_at = mark.size
const checksum_at = size_at + 8
const body_at = checksum_at + 4

pub fn encode(saved: Saved) -> List<u8> { seal(bytes.encode(saved)) }

pub fn decode(file: [u8]) -> Saved {
  bytes.try_decode<Saved>(unseal(file)) else fail Damage.other_version
}

fn seal(body: [u8]) -> List<u8> {
  var file = copy mark.bytes
  file.put_be64(u64(body.size))
  file.put_be32(crc.crc32(0, body))
  file.extend(body)
  file
}

fn unseal(file: [u8]) -> [u8] {
  if file.is_empty() { fail Damage.empty }
  if not mark.bytes.starts_with(file.first_items(mark.size)) { fail Damage.changed }

  size = file.be64(size_at) else fail Damage.cut_short
  checksum = file.be32(checksum_at) else fail Damage.cut_short
  body = file[body_at..]
  if crc.crc32(0, body) != checksum {
    fail if u64(body.size) < size { Damage.cut_short } else { Damage.changed }
  }

  if u64(body.size) != size { fail Damage.changed }
  body
}
