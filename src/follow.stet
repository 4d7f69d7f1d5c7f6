// Reads the lines of a file as it grows, and carries on when it's rotated or emptied.
import io
import streams { LineReader }
import ./report { Problem }

// This only keeps a file of the wrong kind from filling memory.
const max_line_bytes = 1 << 20
const tail_bytes = 256

pub type Follower {
  path: Path,
  file: io.File,
  lines: LineReader,
  offset: Size = 0,
  // The last bytes that were read. If the file no longer has them there, it has been rewritten,
  // which its size wouldn't show if it has grown back since.
  tail: List<u8> = [],
}

pub fn Follower.open(path: Path) -> Follower {
  file = io.open(path)
  match file.stat().kind {
    :file => Follower { path, file, lines: LineReader.new(max_line_bytes) }
    :folder => fail file.error(:is_folder)
    else => fail file.error(:not_file)
  }
}

// Reads a chunk, and passes each whole line to `accept`. A line that's too long, or that `accept`
// refuses, is passed to `reject` with its number. Returns false if there's nothing new.
pub fn Follower.read_chunk(
  edit self,
  accept: fn([u8]) fails Problem,
  reject: fn(Size, Problem),
) -> Bool {
  if @file.read_exact(@offset - @tail.size, @tail.size) != @tail { return @start_again() }

  var chunk = List<u8>()
  if not @file.read_more(@offset, edit chunk) {
    current = io.stat(@path) else fail io.error(@path, :missing)
    if current.is_same_file(@file.stat()) { return false }

    // A rotated file can still grow until its successor is written to, and is read to its end
    // first.
    if current.kind is :file and current.size == 0 { return false }
    return @file.size() > @offset or @start_again()
  }

  @offset += chunk.size
  @tail = copy (@tail + chunk.last_items(tail_bytes)).last_items(tail_bytes)
  loop {
    has_line = @lines.next_from_buffer(edit chunk, ended: false) catch _ {
      reject(@lines.number, :too_long)
      continue
    }

    if not has_line { return true }
    accept(@lines.line()) catch problem { reject(@lines.number, problem) }
  }
}

// This drops any half-written line, which can't be finished now.
fn Follower.start_again(edit self) -> Bool {
  self = Follower.open(@path)
  true
}
