// Standard output on a disk that fills up. As with the real one, a print never fails, and only a
// flush or an unbuffered write tells of a loss.
import system { Stdout }

pub shared type FullOutput { pub room: Size, pub written: List<u8> = [], pub is_lost: Bool = false }

fn FullOutput.add(edit self, data: [u8]) {
  @written.extend(data)
  if @written.size > @room { @is_lost = true }
  @written.truncate(@room)
}

pub FullOutput is Console {
  fn print(edit self, t: Str) { @add("{t}\n") }

  fn line(edit self, l: LogLine) { @add("{l}\n") }
}

pub FullOutput is Stdout {
  fn write(edit self, data: [u8]) { @add(data) }

  fn flush(self) -> Stdout.flush {
    if @is_lost { :failed(:full) } else { :done }
  }

  fn write_unbuffered(edit self, data: [u8], _more_ms: Int) -> Stdout.write_unbuffered {
    @add(data)
    if @is_lost { :failed(:full) } else { :done }
  }
}
