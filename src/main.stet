// The command line.
import cli
import io
import system
import ./commands
import ./output
import ./shelf

// Prepares the next portion of your book in large print.
data Options {
  text: Bool,  // show the pages here as plain text, instead of making a PDF
  command: Command?,
}

Options is cli.Cli { command as "COMMAND" }

type Command =
  | open(file: cli.File)  // choose a book, which is a plain text file
  | next                  // prepare the next portion, as `reading` alone does

fn run(options: Options) {
  medium: output.Medium = if options.text { :text } else { :pdf }
  _lock = shelf.lock()
  match options.command else Command.next {
    :open(file) => commands.open(file.path())
    :next => commands.next(medium)
  }
}

fn main() -> u8 {
  options = cli.read<Options>("reading") catch e { return cli.report(e) }
  run(options) catch e {
    return io.report(1, "reading: {system.unquoted_line("{e}")}")
  }

  0
}
