// A caller's standard input. A file is read through a descriptor of the caller's own, so however
// the call or its caller ends, the position that it shares with its script hasn't moved.
import io
import system

// A file that's been read from `from` up to `at`, or else none for a stream.
pub type Input { file: io.File?, from: Size, at: Size }

// A file that can't be opened again has to be read as a stream.
pub fn Input.open() -> Input {
  {
    if io.stat("/dev/stdin")?.kind == :file and shared_position() is some(at) {
      return Input { file: io.open("/dev/stdin"), from: at, at }
    }
  } catch io.Error { reason: :missing | :denied, .. } {}

  Input { file: none, from: 0, at: 0 }
}

// Returns none if standard input isn't open for reading.
fn shared_position() -> Size? {
  details = Map.of(io.read_text("/proc/self/fdinfo/0").lines(), line => {
    (name, value) = line.cut(':')
    (Text(name), Text((value else "").trim()))
  })

  is_write_only = (try (try details.get("flags")).parse_digits(8)) % 4 == 1
  if is_write_only { none } else { Size.of(try (try details.get("pos")).to_int()) }
}

// Returns the next piece, or none at the end.
pub fn Input.next(edit self) -> List<u8>? {
  if @file is some(file) { return file.next_at(edit @at) }
  if Terminal.is_terminal(:input) { none } else { io.read_stdin_chunk() }
}

// Moves the shared position past what has been read, as reading a stream has done already.
pub fn Input.use_up(self) {
  // This jumps to the end, but only works from a file's start.
  if @from == 0 and Stdin.stat_file() is :ok(stat) and stat.size == @at {
    if io.open_stdin() is not none { return }
  }

  var left = @at - @from
  while left > 0 {
    match Stdin.read(left) {
      :ok(chunk) => left -= chunk.size
      :closed => return
      :failed(reason) => fail io.error("/dev/stdin", reason)
      :timed_out | :canceled | :malformed => fail io.error("/dev/stdin", :other)
    }
  }
}
