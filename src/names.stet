// The names that become parts of file names in the shared folder.

// This leaves room for two ids beside it in a file name of 255 bytes.
const max_service_bytes = 128

const service_characters =
  ascii_set_where(c => c is 'a'..='z' | 'A'..='Z' | '0'..='9' | '-' | '_' | '.')

pub type Service = Text where is_service(it), "has to be 1 to 128 letters, digits, dots, - or _"

// A worker's process id, and a random part that tells it from a later process with that id.
pub type WorkerId = distinct Text

fn is_service(name: Str) -> Bool {
  1 <= name.size <= max_service_bytes and name.bytes.all(byte => service_characters.has(byte))
}

expect is_service("repair-estimate.v2") and is_service("x".repeat(128))
expect not is_service(each("", "a/b", "a b", "é", "x".repeat(129)))
