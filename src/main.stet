// gridalign --mask FILE --out FOLDER [--region N,W,S,E] GRID...
import cli
import file_changes { SaveOptions }
import io
import printf
import system
import ./align { align }
import ./input { InMemory, Input, OpenInput }
import ./mask { Mask }
import ./messages { Messages }
import ./output { OpenOutput, Output }
import ./refusal { Refusal }
import ./region { Region, world }

// Rolls, flips and unwinds global GRIB2 grids, so that all run north to south and west to east.
data Options {
  grids: Grids,
  mask: cli.File,          // a GRIB2 land mask, whose points every grid has to share
  out: cli.File,           // where to write each grid, under its own name
  region: Region = world,  // the borders in degrees, going east from W to E
}

type Grids = List<cli.File> where it.size > 0

Options is cli.Cli {
  grids as "GRID",
  mask as "-m --mask FILE",
  out as "-o --out FOLDER",
  region as "-r --region N,W,S,E"
}

// A run exits with the highest code that any of its files got.
table Outcome | exit_code: u8 | label: Str {
  written     | 0             | "written"
  held_back   | 1             | "held back"
  refused     | 3             | "refused"
  failed      | 4             | "failed"
}

fn outcome_of(refusal: Refusal) -> Outcome {
  if refusal is :wrong_orientation(_) { :held_back } else { :refused }
}

const could_not_start: u8 = 2

// Fields are numbered from 1, through the whole file.
type RejectedField { number: Int, refusal: Refusal }

type OutputClash = same_name(Text) | replaces_input(Text)

OutputClash is Shown {
  fn text(self) -> Text {
    match self {
      :same_name(name) => "two grids are named {name}, so one would replace the other"
      :replaces_input(name) => "the output for {name} would replace an input"
    }
  }
}

fn file_name(file: cli.File) -> Text {
  path = file.setting()
  (before, after) = path.path_text().cut_last('/')
  after else before
}

// A file that can't be looked at can't be replaced or read either, which is reported in its turn.
fn identity(path: Path) -> (Int, Int)? {
  stat = try (io.stat(path) catch _ { none })
  (stat.device, stat.inode)
}

fn check_outputs(options: Options) {
  inputs = Set.of((options.grids + [options.mask]).filter_map(file => identity(file.path())))
  var names = Set<Text>()
  for file in options.grids {
    name = file_name(file)
    if names.has(name) { fail OutputClash.same_name(name) }
    if identity("{options.out.path()}/{name}") is some(found) and inputs.has(found) {
      fail OutputClash.replaces_input(name)
    }

    names.add(name)
  }
}

// Aligns a message at a time, so that a file needn't fit in memory. Returns a summary.
fn align_fields(file: io.File, mask: Mask, region: Region) -> Text {
  size = file.size()
  var messages = Messages.new(size), written = 0, fields = 0, confirmed = 0
  {
    if size == 0 { fail Refusal.damaged("the file is empty") }
    while messages.next() is some(found) {
      for field in found {
        aligned = align(field, mask, region, written, output.block_size)
        written += aligned.size
        confirmed += Int(aligned.is_confirmed)
        fields += 1
      }
    }
  } catch Refusal(refusal) {
    fail RejectedField { number: fields + 1, refusal }
  }

  "{fields.with_noun("field", "fields")}, {confirmed} confirmed by coastlines"
}

// Writes the output only if every field can be aligned. Returns what happened, and the details.
fn align_file(path: Path, folder: Path, name: Str, mask: Mask, region: Region) -> (Outcome, Text) {
  var summary = ""
  {
    file = io.open(path)
    kind = file.stat().kind
    if kind is not :file {
      fail file.error(if kind is :folder { :is_folder } else { :not_file })
    }

    out = io.Folder.open_to_edit(folder)
    file_changes.with_uncommitted_file_in(out, name, SaveOptions { mode: 0o666 }, draft => {
      with Input = OpenInput.of(file),
          Output = OpenOutput { id: draft.file, name: out.name_of(name) } {
        summary = file.fail_if_changed(() => align_fields(file, mask, region))
      }

      draft.commit()
    })
  } catch e {
    return match e {
      RejectedField(field) => (outcome_of(field.refusal), "field {field.number}: {field.refusal}")
      io.Error(error) => (:failed, error.unquoted())
    }
  }

  (:written, summary)
}

fn read_mask(path: Path) -> Mask {
  {
    if io.stat(path)?.kind == :file {
      file = io.open(path)
      with Input = OpenInput.of(file) { return file.fail_if_changed(() => Mask.read(file.size())) }
    }
  } catch io.Error(_) {}

  // This takes a pipe too, starts again if the file is changing, and says why if it can't be read.
  bytes = io.read(path)
  with Input = InMemory { bytes } { Mask.read(bytes.size) }
}

fn stop(message: Str) -> u8 {
  io.report(could_not_start, "gridalign: {system.unquoted_line(message)}")
}

fn main() -> u8 {
  options = cli.read<Options>("gridalign") catch e { return cli.report(e) }
  mask = read_mask(options.mask.path()) catch e {
    return match e {
      Refusal(refusal) => stop("{options.mask.text()}: {refusal}")
      io.Error(error) => stop(error.unquoted())
    }
  }

  // Until the folder exists, a path such as new/.. leads nowhere, and would pass the check.
  io.make_folders(options.out.path()) catch e { return stop(e.unquoted()) }
  check_outputs(options) catch e { return stop("{e}") }

  var exit_code = Outcome.written.exit_code
  for file in options.grids {
    (outcome, details) =
      align_file(file.path(), options.out.path(), file_name(file), mask, options.region)
    Console.print(printf.replace_control_chars("{file.text()}: {outcome.label}: {details}"))
    exit_code = max(exit_code, outcome.exit_code)
  }

  exit_code
}
