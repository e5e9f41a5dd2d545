// The conversation with the player, a whole line at a time.
import io
import system { Stdout }
import unicode/wrapping
import ./commands
import ./lookup
import ./session { Session }

// The player typed "quit", or the input ended.
pub data Quit {}

// The player typed "resign".
pub data Resign {}

// Something that was said couldn't be written, as on a full disk.
pub data OutputLost {}

const line_width = 79

// Prints each line of the text. A long one is wrapped, and its later rows are indented further.
pub fn say(text: Str) {
  for line in text.split('\n') {
    if line.size <= line_width {
      Console.print(line)
      continue
    }

    indent = line[..line.size - line.trim_start().size]
    hanging = if indent.is_empty() { "" } else { "{indent}  " }
    rows = wrapping.at_spaces(line, F64(line_width - hanging.size), word => F64(word.size))
    for at, row in rows {
      Console.print(if at == 0 { "{indent}{row}" } else { "{hanging}{row}" })
    }
  }
}

// Writes out all that has been said. `say` never fails, so a loss only comes to light here.
pub fn flush() {
  if Stdout.flush() is :failed(_) { fail OutputLost {} }
}

// Says whether the byte at this position only separates words. A decimal point is part of a number.
// A "?" is dropped so that "about comb?" finds its page. For any other reply, `ask` looks for one
// in the line as it was typed.
fn is_gap(line: [u8], at: Size) -> Bool {
  is_decimal_point = line[at] == '.' and line.get(at + 1) is some(next) and next.is_digit()
  ascii_set(" \t\r,.!?\"").has(line[at]) and not is_decimal_point
}

// Returns a line's words in lower case, with one space between them and no punctuation. An empty
// reply is a move, so a line with only punctuation keeps it.
fn tidy(line: [u8]) -> Text {
  spaced = List.filled_by(line.size, at => if is_gap(line, at) { ' ' } else { line[at] })
  words = spaced.utf8_lossy().lower_ascii().split(' ').filter(word => not word.is_empty())
  if words.is_empty() { line.utf8_lossy().trim() } else { words.join(" ") }
}

expect tidy("  The COMB,\t3! ") == "the comb 3"
expect tidy("Comb. .5.") == "comb .5"
expect tidy("About comb?") == "about comb"
expect tidy(" \t\r") == ""
expect tidy(" ... ") == "..."  // Otherwise it would count as Enter.
expect tidy(" ? ") == "?"

// Asks until there's a reply for the caller to act on. This deals with all that's in commands.stet,
// and turns away a question of the player's own.
pub fn ask(question: Str, session: Session) -> Text {
  // A line with a "?" is never passed on to be acted on.
  claim if succeeds or fails Resign(_) {
    last io.read_stdin_line returned some(typed) and not typed.has('?')
  }

  // No reply is read until its question, and all that was said before it, has been written out.
  claim before io.read_stdin_line {
    last say("> {question}") returned _ and after say returned _ { Stdout.flush returned :done }
  }

  loop {
    say("> {question}")
    flush()
    line = io.read_stdin_line(system.no_limit) else fail Quit {}
    reply = tidy(line)
    match commands.parse(reply, session.has_journal()) {
      some(:look(page)) => say(lookup.page(page, session))
      _ if line.has('?') => say(`I don't act on a question. Type it without "?", or type "help".`)
      some(:resign) => fail Resign {}
      some(:quit) => fail Quit {}
      none => return reply
    }
  }
}
