// The trace file. It's a line of JSON that has the chart, and then a line for each event.
import format { Flat }
import io
import json { Json }
import system
import ./events { Event, Instant }

pub data Header is Json { chart_file: Text, chart: Text }
pub data Entry is Json { at: Flat<Instant>, event: Flat<Event> }

// Lines are appended as the run goes, so that a runner that's killed leaves what it knew. They're
// all kept in memory too, since the disk may fill, or a step may clean the folder away.
pub type Journal { folder: Path, text: Text, written: Size, has_warned: Bool = false }
  where written <= text.size

fn file_in(folder: Path) -> Path { "{folder}/trace.jsonl" }

// Fails if the folder already has a trace.
pub fn Journal.create(folder: Path, header: Header) -> Journal {
  text = "{json.encode(header)}\n"
  io.make_folders(folder)
  io.save_new(file_in(folder), text)
  Journal { folder, written: text.size, text }
}

pub fn Journal.add(edit self, event: Event, at: Instant) {
  @text.add("{json.encode(Entry { at: Flat(at), event: Flat(event) })}\n")
}

// Makes the new lines durable. If it can't, the run goes on, and the next call tries again.
pub fn Journal.flush(edit self) {
  if @written == @text.size { return }

  io.append_lines(file_in(@folder), @text.bytes[@written..], wait: 0s) catch e {
    if not @has_warned {
      Log.line("stepchart: the trace is kept in memory for now: {e}")
    }

    @has_warned = true
    return
  }

  @written = @text.size
}

// Leaves the whole trace in the file. Failing that, prints it to standard error, and returns false.
pub fn Journal.finish(edit self) -> Bool {
  @flush()
  file = file_in(@folder)
  is_whole = (io.read(file) == @text.bytes) catch _ { false }
  if is_whole and @written == @text.size { return true }

  {
    io.make_folders(@folder)
    io.save(file, @text)
  } catch e {
    Log.line("stepchart: the trace can't be saved, so it follows: {e}")
    _ = Stderr.write(@text)
    return false
  }

  true
}
