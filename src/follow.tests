import system { FakeDisk }
import ./helpers { append }

with Fs, Disk, FileInfo, FileControl = FakeDisk.new()

fn following(text: Str) -> Follower {
  append(text)
  Follower.open("log")
}

// Returns the new lines. Those that say "bad" are refused.
fn drain(edit follower: Follower) -> Text {
  var lines = List<Text>(), rejected = List<Text>()
  while follower.read_chunk(
    line => if line == "bad" { fail Problem.wrong_fields } else { lines.push(line.utf8_lossy()) },
    (number, problem) => rejected.push("{number}:{problem.name}"),
  ) {}

  (lines + rejected).join(",")
}

test "half a line waits for the rest" {
  var follower = following("one\r\ntw")
  expect drain(edit follower) == "one"
  expect drain(edit follower) == ""

  append("o\nthree\n")
  expect drain(edit follower) == "two,three"
}

test "the lines are the same wherever the writes are split" (cuts: List<u8>) {
  var follower = following(""), rest: Str = "alpha\nbeta\r\ngamma\ndelta\n", seen = List<Text>()
  for size in cuts.map(cut => cut % 8) + [99] {
    piece = rest.first_bytes(size)
    append(piece)
    rest = rest[piece.size..]
    seen.push(drain(edit follower))
  }

  expect seen.filter(lines => lines != "").join(",") == "alpha,beta,gamma,delta"
}

test "a line that's refused or too long is numbered, and the rest are read" {
  var follower = following("one\nbad\n{"x".repeat(3 << 20)}\nfour\nbad\n")
  expect drain(edit follower) == "one,four,2:wrong_fields,3:too_long,5:wrong_fields"
}

test "a line may be 1 MiB long with its newline, and no longer" {
  longest = "x".repeat((1 << 20) - 1)
  var follower = following("{longest}\n{longest}y\n")
  expect drain(edit follower) == "{longest},2:too_long"
}

test "a rotated file is finished, and then the new one is read" {
  var follower = following("one\n")
  expect drain(edit follower) == "one"

  append("two\nhalf")
  io.rename("log", "log.1")
  append("three\n")
  expect drain(edit follower) == "two,three"
}

test "a rotated file is followed until its writer moves to the new one" {
  var follower = following("one\n")
  io.rename("log", "log.1")
  append("")
  expect drain(edit follower) == "one"

  io.open_to_write("log.1").add("two\n")
  append("three\n")
  expect drain(edit follower) == "two,three"
}

type Event = write | poll | rotate_further

// A rotation has three steps: the file is renamed, an empty one is made, and the writer opens that.
test "every line is read once, wherever the polls and writes fall in a rotation" (
  events: List<Event>,
) {
  var follower = following(""), step = 0, written = List<Text>(), seen = List<Text>()
  for index, event in events + List.filled(3, Event.rotate_further) + [Event.poll] {
    match event {
      :write => {
        name: Path = if step is 1..=2 { "log.1" } else { "log" }
        io.open_to_write(name).add("{index}\n")
        written.push("{index}")
      }
      :poll => while (follower.read_chunk(
        line => seen.push(line.utf8_lossy()),
        (_, _) => {},
      ) catch io.Error { reason: :missing, .. } {
        false
      }) {}
      :rotate_further => {
        step += 1
        if step == 1 { io.rename("log", "log.1") }
        if step == 2 { append("") }
      }
    }
  }

  expect seen == written
}

test "a file that's emptied is read from its start, even if it has grown back" {
  var follower = following("one\nhalf")
  expect drain(edit follower) == "one"

  line = each("a", "longer than before")
  io.open_to_write("log").resize(0)
  append("{line}\n")
  expect drain(edit follower) == line
}

test "a file that's rewritten with lines of the same length is read from its start" {
  var follower = following("09:00 q 0 100 1 billing 50\n")
  _ = drain(edit follower)

  io.open_to_write("log").resize(0)
  append("09:01 q 0 100 1 billing 50\nnext\n")
  expect drain(edit follower) == "09:01 q 0 100 1 billing 50,next"
}

test "a file that's missing for a while is picked up again" {
  var follower = following("")
  io.remove("log")
  expect drain(edit follower) fails io.Error { reason: :missing, .. }

  append("back\n")
  expect drain(edit follower) == "back"
}

test "a folder is refused" {
  io.make_folders("logs")
  expect Follower.open("logs") fails io.Error { reason: :is_folder, .. }
}
