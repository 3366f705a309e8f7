// The command line.
import cli
import io
import system
import ./commands
import ./output
import ./pages { Paper, TypeSize, Width }
import ./preferences { PageCount }
import ./shelf
import ./source

// Prepares the next portion of your book in large print.
data Options {
  text: Bool,  // show the pages here as plain text, instead of making a PDF
  command: Command?,
}

Options is cli.Cli { command as "COMMAND" }

type Command =
  | open(file: cli.File, Open)  // choose a book, which is a plain text file
  | next                        // prepare the next portion, as `reading` alone does
  | again                       // prepare the last portion again, in the present type size
  | undo                        // put your place back to before the last portion, back or skip
  | back(words: Phrase)         // go back to a phrase that you remember
  | skip(words: Phrase)         // go forward to a phrase, as to get past a preface
  | tired                       // make the portions shorter
  | rested                      // make them longer
  | pages(count: PageCount)     // set how many pages a portion may have
  | size(points: TypeSize)      // set the type size
  | width(characters: Width?)   // limit a line's length, or with no number, use the full width
  | paper(name: Paper)          // choose a4 or letter
  | status                      // show your book, your place and your settings
  | headers                     // list the lines that are left out as old page headers

type Phrase = List<Text> where it.size > 0, "needs a few words from the book"

data Open {
  restart: Bool,       // begin at the beginning, even if you have read some of it
  keep_headers: Bool,  // leave every line in, even old page headers
}

Open is cli.Cli

// Nothing is written but the shelf and the pages, and only these commands save the shelf. Each of
// them claims what it saves.
claim never uses files except [files.read, shelf.lock, shelf.save, output.deliver]

claim never uses shelf.save except [
  commands.open,
  commands.prepare,
  commands.seek,
  commands.undo,
  commands.adjust,
]

fn run(options: Options) {
  // A place only moves for the commands that are meant to move it.
  claim before commands.open(_, _, restarts) {
    options.command is some(:open(_, open)) and restarts == open.restart
  }

  claim before commands.prepare(which, _) {
    if which == :next { options.command is none | some(:next) } else { options.command == :again }
  }

  claim before commands.seek(_, direction) {
    if direction == :back {
      options.command is some(:back(_))
    } else {
      options.command is some(:skip(_))
    }
  }

  claim before commands.undo() { options.command == :undo }

  // Once a book is open, every command reads that file, and leaves out the same lines.
  claim before source.read_parts(path, keeps_headers) {
    if options.command is some(:open(_, open)) {
      keeps_headers == open.keep_headers
    } else {
      last shelf.load returned saved
        and saved.books.last() is some(current)
        and path == current.path
        and keeps_headers == current.keeps_headers
    }
  }

  medium: output.Medium = if options.text { :text } else { :pdf }
  _lock = shelf.lock()
  match options.command else Command.next {
    :open(file, open) => commands.open(file.path(), open.keep_headers, open.restart)
    :next => commands.prepare(:next, medium)
    :again => commands.prepare(:again, medium)
    :undo => commands.undo()
    :back(words) => commands.seek(words.join(" "), :back)
    :skip(words) => commands.seek(words.join(" "), :ahead)
    :tired => commands.adjust(:tired)
    :rested => commands.adjust(:rested)
    :pages(count) => commands.adjust(:pages(count))
    :size(points) => commands.adjust(:size(points))
    :width(characters) => commands.adjust(:width(characters))
    :paper(name) => commands.adjust(:paper(name))
    :status => commands.status()
    :headers => commands.list_headers()
  }
}

fn main() -> u8 {
  options = cli.read<Options>("reading") catch e { return cli.report(e) }
  run(options) catch e {
    return io.report(1, "reading: {system.unquoted_line("{e}")}")
  }

  0
}
