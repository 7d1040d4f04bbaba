// ncd INSURERS CLIENT [--on DATE] [--explain]
//
// Exits with 1 for a mistake in a file, with 2 for a wrong option or a file that can't be read, and
// with 3 if output was lost.
import cli
import io
import json
import system
import time { Date }
import zone
import ./history { History }
import ./insurers
import ./report
import ./standings

const word_bytes = ascii_set_where(c => c.is_letter() or c.is_digit() or c is '_' | '-' | '.')

// Shows a client's no-claims discount at renewal under each insurer's ladder.
data Options {
  insurers: cli.File,  // each insurer's terms, as JSON
  client: cli.File,    // the client's vehicles, policies and claims, as JSON
  on: Date?,           // use this date in place of today's
  explain: Bool,       // also show how each policy year changed the level
}

Options is cli.Cli {
  insurers as "INSURERS", client as "CLIENT", on as "--on DATE"
}

type Mistake { file: Text, message: Text }

fn compare_files(options: Options) -> Text {
  date = options.on else today()
  terms_source = io.read(options.insurers.path())
  client_source = io.read(options.client.path())
  terms = insurers.parse(terms_source) catch e {
    fail Mistake {
      file: "{options.insurers}",
      message: match e {
        json.Error(error) => with_line(error, terms_source)
        insurers.Problem(problem) => "{problem}"
      },
    }
  }

  client = json.decode_strict<History>(client_source) catch error {
    fail Mistake { file: "{options.client}", message: with_line(error, client_source) }
  }

  comparisons = standings.compare(terms, client, date) catch problem {
    fail Mistake { file: "{options.client}", message: "{problem}" }
  }

  report.render(comparisons, date, options.explain)
}

// Gives the line once, at the start, though some of json's reasons have it too.
fn with_line(error: json.Error, source: [u8]) -> Text {
  place = place_of(error, source) else return "{error}"
  message = unknown_field(error, source)
    else with_kind(error).replace("{place}: ", "").replace("at {place}, ", "at ")
  "{place}: {message}"
}

// The message without its line, if the error is an unknown field. json only names one that's close
// to a known field, and then may give just part of it, so the name comes from the file.
fn unknown_field(error: json.Error, source: [u8]) -> Text? {
  reason = "{error.reason}"
  suggestion = try reason.cut_text(" isn't allowed here").1
  path = with_kind(error).trim_suffix(reason)
  value_at = error.offset else panic("json says where an unknown field's value is")
  name = last_string(source[..value_at])
  is_word = not name.is_empty() and name.bytes.all(byte => word_bytes.has(byte))
  "{path}{if is_word { name } else { json.quote(name) }} isn't allowed here{suggestion}"
}

// Reads the last string in some JSON. An error's path won't do, as it cuts a long name short.
fn last_string(source: [u8]) -> Text {
  end = source.find_last('"') else panic("there's a string")
  var start = end - 1
  while source[start] != '"' or source[start - 1] == '\\' { start -= 1 }
  json.decode<Text>(source[start..=end]) catch _ { panic("json has read it already") }
}

// json's message leaves an unknown name out of the path. This puts it back for a kind in
// `claim_terms`, if it's one word, and so can't be mistaken for part of the message.
fn with_kind(error: json.Error) -> Text {
  if not error.path.contains(".claim_terms.") or error.path.has(' ') { return "{error}" }
  "{error}".replace(error.logged_path(), error.path)
}

// Returns text such as "line 3", or none if the error is about the whole file.
fn place_of(error: json.Error, source: [u8]) -> Text? {
  // An unknown field's reason begins with the line of its name, which may be above its value's.
  reason = "{error.reason}"
  if reason.starts_with("line ") { return reason.cut(':').0 }

  offset = try error.offset
  line_number = source.first_items(offset).count(byte => byte == '\n') + 1
  "line {line_number}"
}

fn today() -> Date { zone.local(system.time_zone()).to_local(Clock.now()).date }

fn main() -> u8 {
  // All output goes through the one call that tells if it was lost.
  claim Console.print never called and Console.line never called
  claim Exit.quit never called
  claim (result == 0) == (io.write_stdout returned _)
  claim (result == 3) == (io.write_stdout failed)

  options = cli.read<Options>("ncd", prints_help: false) catch e {
    return if e.reason is :help {
      print(e.help.map(line => "{line}\n").join(""))
    } else {
      cli.report(e)
    }
  }

  output = compare_files(options) catch e {
    return match e {
      Mistake(mistake) =>
        io.report(1, "ncd: {mistake.file}: {system.unquoted_line(mistake.message)}")
      io.Error(reason) => io.report(2, "ncd: {reason}")
      zone.UnknownZone(_) => io.report(2, "ncd: the time zone is unknown, so give a date with --on")
    }
  }

  print(output)
}

// Returns the exit code.
fn print(output: Str) -> u8 {
  io.write_stdout(output) catch e { return io.report(3, "ncd: output was lost: {e}") }
  0
}
