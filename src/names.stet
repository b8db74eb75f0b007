// The names that become parts of file names in the shared folder.
import json { Json }

// This leaves room for two ids beside it in a file name of 255 bytes.
const max_service_bytes = 128

const service_characters =
  ascii_set_where(c => c is 'a'..='z' | 'A'..='Z' | '0'..='9' | '-' | '_' | '.')

pub type Service = Text where is_service(it), "has to be 1 to 128 letters, digits, dots, - or _"

// A worker's process id, and a random part that tells it from a later process with that id.
pub type WorkerId = distinct Text

// When a call was made, and a random part. Ids sort by age, and none is used twice.
pub type CallId = distinct Text

// Where a call's files are. A chain is an outermost call, its root, with all the calls below it.
pub data Address { root: CallId, call: CallId }

pub Address is Json

pub fn Address.text(self) -> Text { "{Text(@root)}.{Text(@call)}" }

pub fn Address.parse(text: Str) -> Address? {
  (root, some(call)) = text.cut('.') else return none
  Address { root: try parse_call_id(root), call: try parse_call_id(call) }
}

// The ids' forms are checked exactly, so that nobody's own files are swept up.
pub fn parse_call_id(text: Str) -> CallId? {
  if is_hex(text, 30) { CallId(text) } else { none }
}

pub fn parse_worker_id(text: Str) -> WorkerId? {
  (pid, some(random)) = text.cut('-') else return none
  if pid.to_u64() is not none and is_hex(random, 8) { WorkerId(text) } else { none }
}

fn is_hex(text: Str, digits: Size) -> Bool {
  text.size == digits and text.bytes.all(byte => byte.to_digit(16) is not none)
}

fn is_service(name: Str) -> Bool {
  1 <= name.size <= max_service_bytes and name.bytes.all(byte => service_characters.has(byte))
}

expect is_service("repair-estimate.v2") and is_service("x".repeat(128))
expect not is_service(each("", "a/b", "a b", "é", "x".repeat(129)))
expect parse_worker_id("4121-0a1b2c3d") is not none
expect parse_worker_id(each("coverage.sh", "2027-01", "x-0a1b2c3d")) is none

test "an address reads back, and nothing else is taken for one" {
  id = "0a".repeat(15)
  expect Address.parse("{id}.{id}")?.text() == "{id}.{id}"
  expect Address.parse(each("", id, "{id}.", ".{id}", "{id}.{id}.{id}", "../{id}", "0a.1b")) is none
}
