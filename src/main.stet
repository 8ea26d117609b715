// The command line. This is the only module that reads or prints anything.
import cli
import io
import json
import system
import ./commands
import ./output { Output }
import ./shapes { Refused }

// Splits map shapes at the date line, and joins them again. `fix` reads GeoJSON, and the others
// read JSON in whole millionths of a degree. Each reads standard input if no file is named.
type Command =
  | fix(FixOptions)  // mend the GeoJSON geometries that a flat map draws wrongly, and keep the rest
  | split(SplitOptions)  // cut shapes into pieces that a flat map can draw
  | explain(Input)  // say why a flat map draws shapes wrongly, and how they're split
  | join(Input)  // put the pieces that split printed together again

data Input { file: cli.FileOrDash? }

data FixOptions {
  file: cli.FileOrDash?,
  boxes: Bool,  // also give the narrowest box to each Polygon or MultiPolygon that needs no mending
}

data SplitOptions {
  file: cli.FileOrDash?,
  geojson: Bool,  // print GeoJSON in degrees, which rounds the cuts and can't be joined
}

Command is cli.Cli
FixOptions is cli.Cli { file as "FILE" }
SplitOptions is cli.Cli { file as "FILE" }
Input is cli.Cli { file as "FILE" }

fn read(file: cli.FileOrDash?) -> List<u8> { io.reader_or_stdin(file?.path()).read_all() }

fn run(command: Command) -> Output {
  text = match command {
    :fix(options) => return commands.fix(read(options.file), options.boxes)
    :split(options) if options.geojson => commands.split_to_geojson(read(options.file))
    :split(options) => commands.split(read(options.file))
    :explain(options) => commands.explain(read(options.file))
    :join(options) => commands.join(read(options.file))
  }

  Output { text }
}

fn report(exit_code: u8, message: Str) -> u8 {
  io.report(exit_code, "dateline: {system.unquoted_line(message)}")
}

// The error's own text is meant for a log, and hides the name of an unknown field.
fn describe(e: json.Error) -> Text {
  if e.path.is_empty() { "the input {e.reason}" } else { "{json.quote(e.path)}: {e.reason}" }
}

fn main() -> u8 {
  command = cli.read<Command>("dateline") catch e { return cli.report(e) }
  output = run(command) catch failure {
    return match failure {
      Refused(refused) => report(1, refused.message)
      json.Error(e) => report(1, describe(e))
      io.Error(e) => report(2, "{e}")
    }
  }

  var exit_code: u8 = 0
  for refusal in output.refusals { exit_code = report(4, refusal) }

  io.with_stdout(add => add(output.text)) catch e {
    return report(3, "the output is incomplete: {e}")
  }

  exit_code
}
