// Takes one file through the workers, and saves its output if every field can be aligned.
import file_changes { SaveOptions }
import io
import system { Disk }
import ./align
import ./input { Input, OpenInput }
import ./lattice { Lattice }
import ./messages { Messages }
import ./output { OpenOutput }
import ./refusal { Refusal }
import ./region { Region }
import ./workers { Job }

// How many of a file's fields may be posted and not yet collected.
const max_jobs = 64

// An output is synced whenever it has grown by this much, so the disk works while the cores do.
const sync_size = 4 << 20

pub data Summary { fields: Int = 0, confirmed: Int = 0 }

// Fields are numbered from 1, through the whole file.
pub data RejectedField { number: Int, refusal: Refusal }

// `number` has to differ from that of any other file in progress.
pub fn align_file(
  number: Int,
  path: Path,
  folder: Path,
  name: Str,
  points: Lattice,
  region: Region,
) -> Summary {
  file = io.open(path)
  kind = file.stat().kind
  if kind is not :file {
    fail file.error(if kind is :folder { :is_folder } else { :not_file })
  }

  out = io.Folder.open_to_edit(folder)
  file_changes.with_uncommitted_file_in(out, name, SaveOptions { mode: 0o666 }, draft => {
    to = OpenOutput { id: draft.file, name: out.name_of(name) }
    summary = file.fail_if_changed(() => {
      align_fields(
        Progress { file: number, from: OpenInput.of(file), to },
        file.size(),
        points,
        region,
      )
    })

    draft.commit()
    summary
  }) catch io.Error(error) {
    is_link = (io.stat_no_follow("{folder}/{name}") catch _ { none })?.kind == :link
    if not (is_link and error.reason is :denied) { fail error }
    fail io.Error { ..error, path: "{error.path} (it's a link that this program can't follow)" }
  }
}

type Problem = refused(Refusal) | failed(io.Error)

type Progress {
  file: Int,
  from: OpenInput,
  to: OpenOutput,
  posted: Int = 0,
  reserved: Size = 0,             // How much of the output the posted fields take.
  sizes: Deque<Size?> = Deque(),  // What's reserved for each that's not yet collected.
  summary: Summary = Summary {},  // Of the fields before the first problem.
  problem: Problem? = none,
  unsynced: Int = 0,
}

fn align_fields(take start: Progress, size: Size, points: Lattice, region: Region) -> Summary {
  var progress = start, unreadable: Problem? = none
  with Input = copy progress.from {
    progress.post_fields(size, points, region) catch e {
      unreadable = match e {
        Refusal(refusal) => :refused(refusal)
        io.Error(error) => :failed(error)
      }
    }
  }

  // A problem with a field that was posted comes before one with what follows it.
  while not progress.sizes.is_empty() { progress.collect() }
  workers.forget(progress.file)
  match progress.problem else unreadable {
    some(:refused(refusal)) => fail RejectedField { number: progress.summary.fields + 1, refusal }
    some(:failed(error)) => fail error
    none => progress.summary
  }
}

// Works out where each field goes in the output, so that none has to wait for the one before it.
fn Progress.post_fields(edit self, file_size: Size, points: Lattice, region: Region) {
  if file_size == 0 { fail Refusal.damaged("the file is empty") }
  var messages = Messages.new(file_size)
  while messages.next() is some(fields) {
    for field in fields {
      if @sizes.size == max_jobs { @collect() }

      // A field that has no size is still posted, since its coastlines may give a better reason.
      size: Size? = align.output_size(field, points, region) catch Refusal(_) { none }
      job = Job { file: @file, number: @posted, field, from: @from, to: @to, at: @reserved }
      if @problem is not none or not workers.post(job) { return }
      @posted += 1
      @sizes.push_back(size)
      @reserved += size else return
    }
  }
}

// Waits for the earliest field that's not yet collected.
fn Progress.collect(edit self) {
  number = @posted - @sizes.size
  reserved = @sizes.pop_front() else panic("one was posted")
  end = workers.try_collect(@file, number) else {
    if @unsynced >= sync_size and @problem is none { @sync() }
    workers.collect(@file, number)
  }

  if @problem is not none { return }
  match end {
    :written(aligned) if aligned.size == reserved => {
      @summary.fields += 1
      @summary.confirmed += Int(aligned.is_confirmed)
      @unsynced += aligned.size
    }
    :written(_) => @problem = :failed(io.Error { path: @from.name, reason: :changed })
    :refused(refusal) => @problem = :refused(refusal)
    :failed(error) => @problem = :failed(error)
    :dropped => panic("an earlier field had a problem")
  }
}

fn Progress.sync(edit self) {
  @unsynced = 0
  reason = match Disk.sync_yielding(@to.id, false) {
    :done => return
    :failed(reason) => reason
    else => :other
  }

  @problem = :failed(io.Error { path: @to.name, reason })
}
