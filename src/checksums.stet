// Every file in a store is made of lines that carry a checksum, so that a reader can tell a whole
// record from one that was torn or damaged.
import crc

// Returns the line that stores `body`, without its newline. The checksum covers the file's name
// too: after a power cut, a file's unsynced end may hold old lines of a file that was folded, and
// those mustn't count again.
pub fn seal(file_name: Str, body: Str) -> Text { "{checksum(file_name, body)} {body}" }

// Returns the body of a line that `seal` made for this file, or none for any other line.
pub fn unseal(file_name: Str, line: [u8]) -> [u8]? {
  (stated, some(body)) = line.cut(' ') else return none
  if stated == checksum(file_name, body).bytes { body } else { none }
}

fn checksum(file_name: Str, body: [u8]) -> Text { crc.crc32(crc.crc32(0, file_name), body).hex(8) }
