// The file that keeps a rivalry: a heading, the rivalry's bytes, and their checksum.
import bytes
import crc
import file_changes { Snapshot }
import file_details
import io
import ./rivalry { Rivalry }

const heading = "Fair but Misleading Riddles: a journal\n"

// A journal is held in memory whole. This has room for millions of riddles in one duel.
const max_journal_bytes = 100 * 1024 * 1024

pub table Problem | message: LogLine {
  not_a_journal   | "this isn't a journal"
  damaged         | "this journal is cut short or damaged"
  changed         | "this journal has changed, perhaps in another run, so this run has to stop"
  full            | "this journal is full, so the move can't be saved"
}

pub data Unusable { file: Text, problem: Problem }

// `seen` is what this run last read or wrote.
pub type Journal { path: Path, seen: Snapshot }

fn encode(rivalry: Rivalry) -> List<u8> {
  body = bytes.encode(rivalry)
  concat([heading, body, crc.crc32(0, body).le_bytes()])
}

fn decode(contents: [u8]) -> Rivalry {
  rest = contents.strip_prefix(heading) else fail Problem.not_a_journal
  checksum = rest.le32(rest.size - 4) else fail Problem.damaged
  body = rest[..rest.size - 4]
  if crc.crc32(0, body) != checksum { fail Problem.damaged }

  rivalry = bytes.try_decode<Rivalry>(body) else fail Problem.damaged
  if not rivalry.is_playable() { fail Problem.damaged }
  rivalry
}

// Reads what may be a journal. Any other file is refused by its first few bytes.
fn read_file(path: Path) -> Snapshot {
  // However large the file is, only so much of it is read. The number is README.md's, and is
  // spelled out so that it checks `max_journal_bytes`.
  claim before file_changes.snapshot(_, max_bytes) { max_bytes == 104_857_600 }
  claim before io.File.read_exact(_, _, size) { size == heading.size }
  claim never uses files except [io.stat, io.open, io.File.read_exact, file_changes.snapshot]

  if io.stat(path) is some(found) {
    // Reading a pipe or a device might never end.
    if found.kind is not :file { fail Problem.not_a_journal }
    if found.size > 0 and io.open(path).read_exact(0, heading.size) != heading.bytes {
      fail Problem.not_a_journal
    }
  }

  file_changes.snapshot(path, max_journal_bytes) catch io.Error { reason: :too_large, .. } {
    fail Problem.damaged
  }
}

// Also returns the rivalry that the file holds, or none if it's missing or empty.
pub fn open(path: Path) -> (Journal, Rivalry?) {
  claim never uses files except [read_file, file_details.resolve_link, io.sync_parent]

  seen = read_file(path) catch Problem(problem) { fail Unusable { file: "{path}", problem } }
  contents = seen.bytes else []
  if contents.is_empty() { return (Journal { path, seen }, none) }

  rivalry = decode(contents) catch problem { fail Unusable { file: "{path}", problem } }

  // A run that was killed may have left its last move unsynced, and this one is about to show it.
  // If the path is a link, that move is in the folder that it leads to.
  io.sync_parent(file_details.resolve_link(path)) catch e { fail io.error(path, e.reason) }
  (Journal { path, seen }, rivalry)
}

// Fails, and writes nothing, if another run has saved since this one last read or wrote.
pub fn Journal.save(edit self, rivalry: Rivalry) {
  claim never uses files except [Snapshot.replace_if_unchanged]
  claim before Snapshot.replace_if_unchanged(seen, _, contents) {
    seen.bytes == (old self).seen.bytes and contents == encode(rivalry)
  }

  // What's saved is never too large to be opened again. The number checks `max_journal_bytes`, as
  // in `read_file`.
  claim before Snapshot.replace_if_unchanged(_, _, contents) { contents.size <= 104_857_600 }

  claim if succeeds {
    Snapshot.replace_if_unchanged returned _ and @seen.bytes == encode(rivalry)
  }

  contents = encode(rivalry)
  if contents.size > max_journal_bytes { fail Unusable { file: "{@path}", problem: :full } }

  @seen.replace_if_unchanged(@path, contents) catch io.Error { reason: :changed, .. } {
    fail Unusable { file: "{@path}", problem: :changed }
  }

  @seen = Snapshot { bytes: contents }
}
