// The command line.
import cli
import io
import system
import ./commands
import ./output
import ./shelf

// Prepares the next portion of your book in large print.
data Options {
  text: Bool,  // show the pages here as plain text, instead of making a PDF
  command: Command?,
}

Options is cli.Cli { command as "COMMAND" }

type Command =
  | open(file: cli.File, Open)  // choose a book, which is a plain text file
  | next                        // prepare the next portion, as `reading` alone does
  | headers                     // list the lines that are left out as old page headers

data Open {
  keep_headers: Bool,  // leave every line in, even old page headers
}

Open is cli.Cli

fn run(options: Options) {
  medium: output.Medium = if options.text { :text } else { :pdf }
  _lock = shelf.lock()
  match options.command else Command.next {
    :open(file, open) => commands.open(file.path(), open.keep_headers)
    :next => commands.next(medium)
    :headers => commands.list_headers()
  }
}

fn main() -> u8 {
  options = cli.read<Options>("reading") catch e { return cli.report(e) }
  run(options) catch e {
    return io.report(1, "reading: {system.unquoted_line("{e}")}")
  }

  0
}
