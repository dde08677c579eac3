// Takes one file through the workers, and saves its output if every chosen field can be aligned
// and no other is held back.
import file_changes { SaveOptions }
import io
import system { Disk }
import ./compressed { is_compressed }
import ./grib { Field }
import ./input { Input, OpenInput }
import ./job { Job, Planned, Problem, Summary, Work, as_problem }
import ./lattice { Lattice }
import ./messages { Messages }
import ./output { OpenOutput }
import ./parameters { Parameters, is_left_out }
import ./refusal { Refusal }
import ./region { Region }
import ./workers

// How many of a file's jobs may be posted and not yet collected.
const max_jobs = 64

// A job usually has one field, but small ones share a job, up to either of these.
const job_bytes = 128 << 10
const job_fields = 32

// An output is synced whenever it has grown by this much, so the disk works while the cores do.
const sync_size = 4 << 20

// Fields are numbered from 1, through the whole file, including those that are left out.
pub data RejectedField { number: Int, refusal: Refusal }

pub data NothingChosen {}

pub data Written { fields: Int, confirmed: Int, left_out: Int }

// `number` has to differ from that of any other file in progress.
pub fn align_file(
  number: Int,
  path: Path,
  folder: Path,
  name: Str,
  points: Lattice,
  region: Region,
  only: Parameters?,
) -> Written {
  claim before file_changes.PendingFile.commit(_) {
    align_fields returned _ and io.File.fail_if_changed returned _
  }

  file = io.open(path)
  kind = file.stat().kind
  if kind is not :file {
    fail file.error(if kind is :folder { :is_folder } else { :not_file })
  }

  out = io.Folder.open_to_edit(folder)
  file_changes.with_uncommitted_file_in(out, name, SaveOptions { mode: 0o666 }, draft => {
    to = OpenOutput { id: draft.file, name: out.name_of(name) }
    written = file.fail_if_changed(() => {
      align_fields(
        Progress { file: number, from: OpenInput.of(file), to },
        file.size(),
        points,
        region,
        only,
      )
    })

    draft.commit()
    written
  }) catch io.Error(error) {
    is_link = (io.stat_no_follow("{folder}/{name}") catch _ { none })?.kind == :link
    if not (is_link and error.reason is :denied) { fail error }
    fail io.Error { ..error, path: "{error.path} (it's a link that this program can't follow)" }
  }
}

type Progress {
  file: Int,
  from: OpenInput,
  to: OpenOutput,
  next_job: List<Planned> = [],
  posted: Int = 0,
  posted_fields: Int = 0,
  collected: Int = 0,
  summary: Summary = Summary {},  // Of the collected fields before the first problem.
  problem: Problem? = none,
  synced_bytes: Int = 0,
}
  // A problem is never forgotten, and a failed sync is one.
  claim every method {
    if @problem is none { old @problem is none and all_syncs_passed() }
  }

fn align_fields(
  take start: Progress,
  size: Size,
  points: Lattice,
  region: Region,
  only: Parameters?,
) -> Written {
  require start.posted == 0, start.posted_fields == 0, start.next_job.is_empty()

  // The jobs have every field, once each and in the file's order. Just the chosen ones are to be
  // written, and the others are to be checked.
  claim if succeeds { given_to_jobs() == wanted(found_so_far(), only) }

  // An output is never empty.
  claim if succeeds { result.fields > 0 }

  // Jobs take their parts of the output by their numbers, so none may be left out.
  claim before workers.post(job) { follows_posted(job.number) }

  // A file is only saved if it was read to its end. That's checked below.
  claim if succeeds { Messages.next returned none }

  // A failed sync may lose bytes for good, even if the last one then passes.
  claim if succeeds { all_syncs_passed() }

  var progress = start, unreadable: Problem? = none, is_all_planned = false
  with Input = copy progress.from {
    is_all_planned = as_problem(
      () => progress.plan_fields(size, points, region, only)
    ) catch problem {
      unreadable = problem
      false
    }
  }

  // A problem with a field that was planned comes before one with what follows it.
  is_all_posted = progress.post_planned()
  while progress.collected < progress.posted {
    invariant if progress.problem is none { all_syncs_passed() }

    progress.collect()
  }

  taken_bytes = workers.forget(progress.file)
  Summary { fields, confirmed, left_out, bytes } = progress.summary
  is_all_done = fields + left_out == progress.posted_fields and bytes == taken_bytes
  match progress.problem else unreadable {
    some(:refused(refusal)) => fail RejectedField { number: fields + left_out + 1, refusal }
    some(:failed(error)) => fail error
    none if is_all_planned and is_all_posted and is_all_done => {
      if fields == 0 { fail NothingChosen {} }
      Written { fields, confirmed, left_out }
    }
    none => panic("only a problem stops a file or drops a job")
  }
}

spec fn all_syncs_passed() -> Bool {
  every Disk.sync_yielding(_, _) returned answer { answer is :done }
}

spec fn follows_posted(number: Int) -> Bool {
  number == 0 or any workers.post(job) returned true { number == job.number + 1 }
}

spec fn found_so_far() -> List<Field> {
  Messages.next.calls.flat_map(call => (call.result else none)?.all_found() else [])
}

// What a job is to do with a field.
type Duty = write(Field) | check(Field)

spec fn given_to_jobs() -> List<Duty> {
  workers.Jobs.post.calls.flat_map(call => match call.args.job.work {
    :planned(fields) => duties_of(fields)
    :compressed(field) => [Duty.write(field)]
    :left_out(field) => [Duty.check(field)]
  })
}

spec fn duties_of(job: [Planned]) -> List<Duty> { job.map(planned => Duty.write(planned.field)) }

spec fn wanted(fields: [Field], only: Parameters?) -> List<Duty> {
  fields.map(field => if is_chosen(field, only) { Duty.write(field) } else { Duty.check(field) })
}

spec fn is_chosen(field: Field, only: Parameters?) -> Bool {
  match only {
    some(list) => field.parameter is some(named) and list.listed.has(named)
    none => true
  }
}

// Returns false if it stopped early, since the file has a problem.
fn Progress.plan_fields(
  edit self,
  file_size: Size,
  points: Lattice,
  region: Region,
  only: Parameters?,
) -> Bool {
  require @next_job.is_empty()
  claim if succeeds and result {
    given_to_jobs() + duties_of(@next_job) == wanted(found_so_far(), only)
  }

  if file_size == 0 { fail Refusal.damaged("the file is empty") }
  var messages = Messages.new(file_size)
  while messages.next() is some(message) {
    invariant @posted == old @posted or follows_posted(@posted)
    invariant given_to_jobs() + duties_of(@next_job) == wanted(found_so_far(), only)

    fields = message.fields(field => not is_left_out(field.parameter, only))
    if not @plan_message(fields, points, region, only) { return false }
  }

  true
}

fn Progress.plan_message(
  edit self,
  fields: [Field],
  points: Lattice,
  region: Region,
  only: Parameters?,
) -> Bool {
  claim if succeeds and result {
    given_to_jobs() + duties_of(@next_job) == duties_of(old @next_job) + wanted(fields, only)
  }

  for at, field in fields {
    invariant @posted == old @posted or follows_posted(@posted)
    invariant given_to_jobs() + duties_of(@next_job)
      == duties_of(old @next_job) + wanted(fields[..at], only)

    if only is not none and field.parameter is none {
      fail Refusal.damaged("section 4 is too short")
    }

    is_planned = if is_left_out(field.parameter, only) {
      @post_planned() and @post(:left_out(field), 1)
    } else {
      @plan_field(field, points, region)
    }

    if not is_planned { return false }
  }

  true
}

// Works out an uncompressed field's size in the output, so that no other has to wait for it.
fn Progress.plan_field(edit self, field: Field, points: Lattice, region: Region) -> Bool {
  claim if succeeds and result {
    given_to_jobs() + duties_of(@next_job) == duties_of(old @next_job) + [Duty.write(field)]
  }

  if is_compressed(field) { return @post_planned() and @post(:compressed(field), 1) }

  planned = Planned.of(field, points, region)
  @next_job.push(planned)
  if planned.size is none { return false }

  is_full =
    @next_job.size == job_fields or field.packed.end() - @next_job[0].field.product.at >= job_bytes
  not is_full or @post_planned()
}

// Posts any fields that are waiting to share a job.
fn Progress.post_planned(edit self) -> Bool {
  fields = @next_job.take()
  count = fields.size
  count == 0 or @post(:planned(fields), count)
}

// Returns false, and posts nothing, if the file is known to have a problem.
fn Progress.post(edit self, take work: Work, fields: Size) -> Bool {
  if @posted - @collected == max_jobs { @collect() }
  job = Job { file: @file, number: @posted, work, from: @from, to: @to }
  if @problem is not none or not workers.post(job) { return false }
  @posted += 1
  @posted_fields += fields
  true
}

// Waits for the earliest job that's not yet collected.
fn Progress.collect(edit self) {
  end = workers.try_collect(@file, @collected) else {
    if @summary.bytes - @synced_bytes >= sync_size and @problem is none { @sync() }
    workers.collect(@file, @collected)
  }

  @collected += 1
  if @problem is none {
    @summary.add(end.summary)
    @problem = end.problem
  }
}

fn Progress.sync(edit self) {
  @synced_bytes = @summary.bytes
  reason = match Disk.sync_yielding(@to.id, false) {
    :done => return
    :failed(reason) => reason
    else => :other
  }

  @problem = :failed(io.Error { path: @to.name, reason })
}
