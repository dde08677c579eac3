// gridalign --mask FILE --out FOLDER [--region N,W,S,E] [--only LIST] GRID...
import cli
import cores
import io
import printf
import system
import tasks
import unix { Process }
import ./capacity { Capacity }
import ./files { NothingChosen, RejectedField, Written, align_file }
import ./input { InMemory, Input, OpenInput }
import ./mask { Mask }
import ./output
import ./parameters { Parameters }
import ./refusal { Refusal }
import ./region { Region, world }
import ./workers { Jobs, Threads }

// Rolls, flips and unwinds global GRIB2 grids, so that all run north to south and west to east.
data Options {
  grids: Grids,
  mask: cli.File,          // a GRIB2 land mask, whose points every grid has to share
  out: cli.File,           // where to write each grid, under its own name
  region: Region = world,  // the borders in degrees, going east from W to E
  only: Parameters?,       // write just these parameters, such as 0.1.8,2.0.25
}

type Grids = List<cli.File> where it.size > 0

Options is cli.Cli {
  grids as "GRID",
  mask as "-m --mask FILE",
  out as "-o --out FOLDER",
  region as "-r --region N,W,S,E",
  only as "--only LIST"
}

// A run exits with the highest code that any of its files got.
table Outcome | exit_code: u8 | label: Str {
  written     | 0             | "written"
  held_back   | 1             | "held back"
  refused     | 3             | "refused"
  failed      | 4             | "failed"
}

fn outcome_of(refusal: Refusal) -> Outcome {
  if refusal is :wrong_orientation(_) { :held_back } else { :refused }
}

const could_not_start: u8 = 2

type OutputClash = same_name(Text) | replaces_input(Text)

OutputClash is Shown {
  fn text(self) -> Text {
    match self {
      :same_name(name) => "two grids are named {name}, so one would replace the other"
      :replaces_input(name) => "the output for {name} would replace an input"
    }
  }
}

fn file_name(file: cli.File) -> Text {
  path = file.setting()
  (before, after) = path.path_text().cut_last('/')
  after else before
}

// A file that can't be looked at can't be replaced or read either, which is reported in its turn.
fn identity(path: Path) -> (Int, Int)? {
  stat = try (io.stat(path) catch _ { none })
  (stat.device, stat.inode)
}

fn check_outputs(options: Options) {
  inputs = Set.of((options.grids + [options.mask]).filter_map(file => identity(file.path())))
  var names = Set<Text>()
  for file in options.grids {
    name = file_name(file)
    if names.has(name) { fail OutputClash.same_name(name) }
    if identity("{options.out.path()}/{name}") is some(found) and inputs.has(found) {
      fail OutputClash.replaces_input(name)
    }

    names.add(name)
  }
}

// Returns what happened to a file, and the details.
fn try_file(number: Int, options: Options, mask: Mask) -> (Outcome, Text) {
  file = options.grids[number]
  Written { fields, confirmed, left_out } = align_file(
    number,
    file.path(),
    options.out.path(),
    file_name(file),
    mask.lattice,
    options.region,
    options.only,
  ) catch e {
    return match e {
      RejectedField(field) => (outcome_of(field.refusal), "field {field.number}: {field.refusal}")
      NothingChosen(_) => (:refused, "it has none of the chosen parameters")
      io.Error(error) => (:failed, error.unquoted())
    }
  }

  noun = if fields == 1 { "field" } else { "fields" }
  counts = "{fields} {noun}, {confirmed} confirmed by coastlines"
  (:written, if options.only is none { counts } else { "{counts}, {left_out} left out" })
}

// Files end in any order, but their lines are printed in the command line's.
type Lines { printed: Int = 0, early: Map<Int, Text> = Map() }

shared port Report = Lines { add }

fn Lines.add(edit self, number: Int, take line: Text) {
  @early[number] = line
  while @early.swap_remove(@printed) is some(next) {
    Console.print(printf.replace_control_chars(next))
    @printed += 1
  }
}

// Returns the exit code.
fn try_files(options: Options, mask: Mask, at_once: Int) -> u8 {
  exit_codes = with Report = Lines {} {
    tasks.map_index(options.grids.size, max_tasks: at_once, number => {
      (outcome, details) = try_file(number, options, mask)
      Report.add(number, "{options.grids[number].text()}: {outcome.label}: {details}")
      outcome.exit_code
    })
  }

  exit_codes.max() else panic("there's a grid")
}

fn read_mask(path: Path) -> Mask {
  {
    if io.stat(path)?.kind == :file {
      file = io.open(path)
      with Input = OpenInput.of(file) { return file.fail_if_changed(() => Mask.read(file.size())) }
    }
  } catch io.Error(_) {}

  // This takes a pipe too, starts again if the file is changing, and says why if it can't be read.
  bytes = io.read(path)
  with Input = InMemory { bytes } { Mask.read(bytes.size) }
}

fn max_open_files() -> Int {
  if Process.resource_limit(:files) is :ok(soft, _) { soft } else { unix.unlimited }
}

fn stop(message: Str) -> u8 {
  io.report(could_not_start, "gridalign: {system.unquoted_line(message)}")
}

fn main() -> u8 {
  claim before align_file(_) { check_outputs returned _ }
  claim never uses files except [files.read, io.make_folders, align_file, output.Output.write]
  claim never uses output.Output.write except [output.Writer.write]

  options = cli.read<Options>("gridalign") catch e { return cli.report(e) }
  mask = read_mask(options.mask.path()) catch e {
    return match e {
      Refusal(refusal) => stop("{options.mask.text()}: {refusal}")
      io.Error(error) => stop(error.unquoted())
    }
  }

  // Until the folder exists, a path such as new/.. leads nowhere, and would pass the check.
  io.make_folders(options.out.path()) catch e { return stop(e.unquoted()) }
  check_outputs(options) catch e { return stop("{e}") }

  at_once = Capacity.within(max_open_files(), cores.count())
  with Jobs = workers.Board.new(), Threads = cores.Crew<Int>.new(at_once.threads) {
    workers.with_workers(mask, options.region, () => try_files(options, mask, at_once.files))
  }
}
