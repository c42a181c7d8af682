// The trace file. It's a line of JSON that has the chart, and then a line for each event.
import format { Flat }
import io
import json { Json }
import system
import tasks
import ./events { Event, Instant, Rules }
import ./refusal { Refusal }
import ./screen

// The first builds didn't write `rules`.
pub data Header { chart_file: Text, chart: Text, rules: Rules = :first }

// `sequence` counts the events from 1. The first builds didn't write it.
pub data Entry { at: Flat<Instant>, event: Flat<Event>, sequence: Int? = none }

pub Header is Json { is_saved = true }
pub Entry is Json { is_saved = true }

// Lines are written as the run goes, so that a runner that's killed leaves what it knew. They're
// all kept in memory too, and saved again at the end, since the disk may fill, or a step may clean
// the folder away.
pub type Journal {
  folder: Path,
  // Only a runner that has a journal launches anything, so a folder has one at most.
  lock: io.Lock,
  file: io.File,
  text: Text,
  written: Size,
  event_count: Int = 0,
  has_warned: Bool = false,
} where written <= text.size

pub fn file_in(folder: Path) -> Path { "{folder}/trace.jsonl" }

// The lock is on the folder, since saving the trace puts a new file in its place.
fn lock_folder(folder: Path, wait: Duration, shared: Bool = false) -> io.Lock {
  io.lock("{folder}/", wait, shared) catch io.Error { reason: :busy, .. } {
    fail still_going(folder)
  }
}

fn still_going(folder: Path) -> Refusal {
  Refusal { message: "{folder.display()}: its run is still going" }
}

// Fails if the folder already has a trace.
pub fn Journal.create(folder: Path, header: Header) -> Journal {
  text = "{json.encode(header)}\n"
  io.make_folders(folder)
  if io.exists(file_in(folder)) { fail io.error(file_in(folder), :exists) }

  // A `continue` may hold the lock for a moment, until it finds that there's no trace.
  lock = lock_folder(folder, wait: 1s)
  io.save_new(file_in(folder), text)
  Journal {
    folder,
    lock,
    file: io.open_to_write(file_in(folder), durable: false),
    written: text.size,
    text,
  }
}

// A trace whose runner has gone. No other can start on its folder until this is dropped.
pub type Trace { folder: Path, lock: io.Lock, pub readonly recorded: List<u8> }

// This doesn't wait for the lock, or two commands that were given at once could run in turn.
pub fn Trace.open(folder: Path) -> Trace {
  lock = lock_folder(folder, wait: 0s)
  Trace { folder, lock, recorded: read_locked(folder) }
}

// Reads a trace whose runner has gone, and holds nothing afterward.
pub fn peek(folder: Path) -> List<u8> {
  _lock = lock_folder(folder, wait: 0s, shared: true)
  read_locked(folder)
}

fn read_locked(folder: Path) -> List<u8> {
  // A runner of an earlier build takes no lock.
  if io.is_open_for_writing(file_in(folder)) == true { fail still_going(folder) }

  io.read(file_in(folder))
}

// Leaves out a last line that's torn. A kill can cut it short, and a power cut can put zeros in it.
pub fn whole_lines(recorded: [u8]) -> [u8] {
  claim recorded.starts_with(result)
  claim every index in result.size..recorded.size - 1 { recorded[index] != '\n' }

  body = recorded.strip_suffix("\n") else recorded
  last_start = if body.find_last('\n') is some(at) { at + 1 } else { 0 }
  is_torn = not recorded.ends_with("\n") or recorded[last_start..].has(0)
  if is_torn { recorded[..last_start] } else { recorded }
}

// Drops a torn last line, and adds the events that begin a continuation. They're saved all or none.
pub fn Journal.reopen(take trace: Trace, events: [Event], at: Instant) -> Journal {
  claim before io.save(_, saved, _) { saved.starts_with(whole_lines((old trace).recorded)) }

  Trace { folder, lock, recorded } = take trace
  var text: Text = whole_lines(recorded).utf8() else fail io.error(file_in(folder), :not_utf8)
  var event_count = text.count("\n") - 1
  for event in events {
    event_count += 1
    text.add(entry_line(event, at, event_count))
  }

  io.save(file_in(folder), text)
  Journal {
    folder,
    lock,
    file: io.open_to_write(file_in(folder), durable: false),
    written: text.size,
    text,
    event_count,
  }
}

pub fn entry_line(event: Event, at: Instant, sequence: Int) -> Text {
  "{json.encode(Entry { at: Flat(at), event: Flat(event), sequence })}\n"
}

pub fn Journal.add(edit self, event: Event, at: Instant) {
  claim @event_count == old @event_count + 1
  claim @text == old @text + entry_line(event, at, @event_count)

  @event_count += 1
  @text.add(entry_line(event, at, @event_count))
}

// Writes the new lines. If it can't, the run goes on, and the next call tries again.
pub fn Journal.flush(edit self) {
  // Unless the disk refuses it, all that's new is written, right after what was there.
  claim @text == old @text
  claim @written == @text.size or io.File.write_at failed _
  claim if @written != old @written { io.File.write_at returned _ }
  claim before io.File.write_at(_, at, bytes) {
    at == old @written and bytes == (old @text).bytes[at..]
  }

  if @written == @text.size { return }

  @file.write_at(@written, @text.bytes[@written..]) catch e {
    if not @has_warned { screen.warn("the trace is kept in memory for now: {e}") }

    @has_warned = true
    return
  }

  @written = @text.size
}

// Syncs the folder's trace every second until it's canceled, so that a power cut loses little. A
// sync can take seconds on a busy disk, so the chart task mustn't wait for one. A failure can be
// ignored, as `finish` writes a new file.
pub fn keep_synced(folder: Path) {
  while tasks.sleep(1s) is :woke {
    file = io.open(file_in(folder)) catch _ { continue }
    _ = Disk.sync_yielding(file.handle, true)
  }
}

// Saves the whole trace. Failing that, prints it to standard error, and returns false.
pub fn Journal.finish(edit self) -> Bool {
  claim if result {
    any io.save(_, saved, _) returned _ { saved == (old @text).bytes }
  }

  claim if not result { Stderr.write(old @text) called }

  @flush()
  {
    io.make_folders(@folder)

    // If the folder was cleaned away, another run may have put its own trace there since.
    found: List<u8> = io.read(file_in(@folder)) catch io.Error { reason: :missing, .. } { [] }
    if not @text.bytes.starts_with(found) { fail io.error(file_in(@folder), :exists) }

    io.save(file_in(@folder), @text)
  } catch e {
    Log.line("stepchart: the trace can't be saved, so it follows: {e}")
    _ = Stderr.write(@text)
    return false
  }

  true
}
