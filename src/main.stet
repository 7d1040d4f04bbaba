// ncd INSURERS CLIENT [--on DATE] [--explain]
//
// Exits with 1 for a mistake in a file, with 2 for a wrong option or a file that can't be read, and
// with 3 if output was lost.
import cli
import io
import json
import system
import time { Date }
import zone
import ./history { History }
import ./insurers { Insurer }
import ./json_errors
import ./report
import ./standings

// Shows a client's no-claims discount at renewal under each insurer's ladder.
data Options {
  insurers: cli.File,  // each insurer's terms, as JSON
  client: cli.File,    // the client's vehicles, policies and claims, as JSON
  on: Date?,           // use this date in place of today's
  explain: Bool,       // also show how each policy year changed the level
}

Options is cli.Cli {
  insurers as "INSURERS", client as "CLIENT", on as "--on DATE"
}

type Mistake { file: Text, message: Text }

fn compare_files(options: Options) -> Text {
  date = options.on else today()

  // A file that can't be read is reported before a mistake in the other.
  terms_source = io.read(options.insurers.path())
  client_source = io.read(options.client.path())
  terms = parse_insurers(options.insurers, terms_source)
  client = parse_client(options.client, client_source)
  comparisons = standings.compare(terms, client, date) catch problem {
    fail Mistake { file: "{options.client}", message: "{problem}" }
  }

  report.render(comparisons, date, options.explain)
}

fn parse_insurers(file: cli.File, source: [u8]) -> List<Insurer> {
  insurers.parse(source) catch e {
    message = match e {
      json.Error(error) => json_errors.describe(error, source)
      insurers.Problem(problem) => "{problem}"
    }

    fail Mistake { file: "{file}", message }
  }
}

fn parse_client(file: cli.File, source: [u8]) -> History {
  json.decode_strict<History>(source) catch error {
    fail Mistake { file: "{file}", message: json_errors.describe(error, source) }
  }
}

fn today() -> Date { zone.local(system.time_zone()).to_local(Clock.now()).date }

fn main() -> u8 {
  // All output goes through the one call that tells if it was lost.
  claim Console.print never called and Console.line never called
  claim Exit.quit never called
  claim (result == 0) == (io.write_stdout returned _)
  claim (result == 3) == (io.write_stdout failed)

  options = cli.read<Options>("ncd", prints_help: false) catch e {
    return if e.reason is :help {
      print(e.help.map(line => "{line}\n").join(""))
    } else {
      cli.report(e)
    }
  }

  output = compare_files(options) catch e {
    return match e {
      Mistake(mistake) =>
        io.report(1, "ncd: {mistake.file}: {system.unquoted_line(mistake.message)}")
      io.Error(reason) => io.report(2, "ncd: {reason}")
      zone.UnknownZone(_) => io.report(2, "ncd: the time zone is unknown, so give a date with --on")
    }
  }

  print(output)
}

// Returns the exit code.
fn print(output: Str) -> u8 {
  io.write_stdout(output) catch e { return io.report(3, "ncd: output was lost: {e}") }
  0
}
