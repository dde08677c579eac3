// Aligns fields on every core. Each is written straight to its own place in its file's output.
import cores
import io
import tasks
import ./align { Aligned, align, expand, output_size }
import ./grib { Field }
import ./input { InMemory, Input, OpenInput }
import ./lattice { Lattice }
import ./mask { Mask }
import ./output { OpenOutput, Output, Writer }
import ./refusal { Refusal }
import ./region { Region }

// A field, with the size that it'll have in the output, or none if it's going to be refused.
pub data Planned { field: Field, size: Size? }

// A field that has no size is still aligned, since its coastlines may give a better reason.
pub fn Planned.of(field: Field, points: Lattice, region: Region) -> Planned {
  Planned { field, size: output_size(field, points, region) catch Refusal(_) { none } }
}

// Some fields that follow each other in the output, or one whose size is only known once it's
// decoded.
pub type Work = planned(List<Planned>) | compressed(Field)

// Files are numbered as the command line lists them, and jobs from 0 through each file.
pub data Job { file: Int, number: Int, work: Work, from: OpenInput, to: OpenOutput }

// How much of the output they take.
spec fn size_of(fields: [Planned]) -> Int { fields.sum(planned => planned.size else 0) }

pub data Summary { fields: Int = 0, confirmed: Int = 0, bytes: Int = 0 }

pub type Problem = refused(Refusal) | failed(io.Error)

// The summary is of the fields before the problem. A job that follows a problem may be dropped, and
// then has neither.
pub data JobEnd { summary: Summary = Summary {}, problem: Problem? = none }

pub fn Summary.add(edit self, more: Summary) {
  @fields += more.fields
  @confirmed += more.confirmed
  @bytes += more.bytes
}

// Divides an output among its jobs, which take their parts in turn.
type Parts { taken: Size = 0, end: Size = 0, sizes: ProofOnly<List<Size>> = proof_only([]) }
  claim @sizes.size == @taken and @sizes.sum() == @end

// Returns where a job's part starts, or none if it's not that job's turn.
fn Parts.take_next(edit self, number: Int, size: Size) -> Size? {
  // The first job is at the start of the output, and each of the others where the one before ends.
  claim (result is not none) == (number == old @taken)
  claim match result {
    some(at) => at == (old @sizes).sum() and @sizes == old @sizes + [size]
    none => @sizes == old @sizes
  }

  if number != @taken { return none }
  at = @end
  self = Parts { taken: @taken + 1, end: at + size, sizes: proof_only(@sizes + [size]) }
  at
}

type FileJobs {
  parts: Parts = Parts {},
  waiting: Deque<Job> = Deque(),
  running: Int = 0,
  ended: Map<Int, JobEnd> = Map(),
  has_gone_wrong: Bool = false,
}

pub type Board { files: Map<Int, FileJobs> = Map(), is_closed: Bool = false }

pub locked port Jobs = Board { post, next, take_part, end, collect, forget, close }
pub locked port Threads = cores.Crew<Int>

const job_posted = tasks.Notify.new()
const part_taken = tasks.Notify.new()
const job_ended = tasks.Notify.new()

fn Board.post(edit self, take job: Job) -> Bool {
  edit jobs = @files.get_or_insert(job.file, FileJobs {})
  if jobs.has_gone_wrong { return false }
  jobs.waiting.push_back(job)
  job_posted.wake_one()
  true
}

pub type Next = job(Job) | closed

// The system lets only one core write to a file at a time, so the cores are spread over the files.
fn Board.next(edit self) -> Next? {
  choices = @files.filter_map((file, jobs) => if jobs.waiting.size > 0 {
    (jobs.running, file)
  } else {
    none
  })

  (_, file) = choices.min() else return if @is_closed { :closed } else { none }
  edit jobs = try @files.get(file)
  jobs.running += 1
  :job(try jobs.waiting.pop_front())
}

fn Board.take_part(edit self, file: Int, number: Int, size: Size) -> Size? {
  claim last Parts.take_next(_, job, wanted) returned at
    and (job, wanted, at) == (number, size, result)

  edit jobs = @files.get(file) else panic("a file isn't forgotten while it has jobs")
  at = try jobs.parts.take_next(number, size)
  part_taken.derive(file).wake_all()
  at
}

fn Board.end(edit self, file: Int, number: Int, take end: JobEnd) {
  edit jobs = @files.get(file) else panic("a file isn't forgotten while it has jobs")
  if end.problem is not none {
    jobs.has_gone_wrong = true
    while jobs.waiting.pop_front() is some(job) { jobs.ended[job.number] = JobEnd {} }
  }

  jobs.running -= 1
  jobs.ended[number] = end
  job_ended.derive(file).wake_all()
}

fn Board.collect(edit self, file: Int, number: Int) -> JobEnd? {
  edit jobs = try @files.get(file)
  jobs.ended.swap_remove(number)
}

fn Board.forget(edit self, file: Int) -> Size { @files.swap_remove(file)?.parts.end else 0 }

fn Board.close(edit self) {
  @is_closed = true
  job_posted.wake_all()
}

// More than this would only wait for the disk, and each takes memory.
const max_threads = 16

pub fn Board.new() -> Board { Board {} }

pub fn new_crew() -> cores.Crew<Int> { cores.Crew<Int>.new(min(cores.count(), max_threads)) }

// Runs `body`, which may post jobs, and has to collect them all.
pub fn with_workers(mask: Mask, region: Region, body: concurrent fn() -> u8) -> u8 {
  cores.with_threads(
    Threads,
    () => {
      result = body()
      Jobs.close()
      result
    },
    _ => work(mask, region),
  )
}

fn work(mask: Mask, region: Region) {
  while job_posted.wait_for_item(() => Jobs.next()) is :ok(:job(job)) {
    Jobs.end(job.file, job.number, run(job, mask, region))
  }
}

fn run(job: Job, mask: Mask, region: Region) -> JobEnd {
  claim if result.problem is none { write_fields returned _ }

  // Later jobs wait for this one to take its part, so it does that even if it fails.
  claim take_part.calls.size == 1

  var summary = Summary {}
  problem: Problem? = with Input = job.from, Output = job.to {
    {
      match job.work {
        :planned(fields) => write_fields(job, fields, mask, region, edit summary)
        :compressed(field) => write_compressed(job, field, mask, region, edit summary)
      }

      none
    } catch e {
      match e {
        Refusal(refusal) => :refused(refusal)
        io.Error(error) => :failed(error)
      }
    }
  }

  JobEnd { summary, problem }
}

// The field is decoded once, and kept only until it's written.
fn write_compressed(job: Job, field: Field, mask: Mask, region: Region, edit summary: Summary) {
  claim take_part.calls.size == 1
  claim if succeeds { write_fields returned _ }

  expanded = expand(field, mask.lattice) catch e {
    _ = take_part(job, 0)
    fail e
  }

  with Input = InMemory { bytes: expanded.bytes } {
    planned = Planned.of(expanded.field, mask.lattice, region) catch io.Error(_) {
      panic("an expanded field has all its parts")
    }

    write_fields(job, [planned], mask, region, edit summary)
  }
}

// Returns where a job's part of the output starts. A file's jobs are started in order, so it only
// waits for some that are running, and only until they know their sizes.
fn take_part(job: Job, size: Size) -> Size {
  :ok(at) = part_taken.derive(job.file)
      .wait_for_item(() => Jobs.take_part(job.file, job.number, size))
    else panic("nothing cancels a job")
  at
}

fn write_fields(job: Job, fields: [Planned], mask: Mask, region: Region, edit summary: Summary) {
  // It writes from the start of the job's part of the output to the very end of that part.
  claim take_part.calls.size == 1
  claim before take_part(taker, size) { taker == job and size == size_of(fields) }
  claim before Writer.new(at, _) { last take_part returned start and at == start }
  claim if succeeds {
    last take_part returned start
      and last Writer.finish(out) returned _
      and out.at == start + size_of(fields)
  }

  claim if succeeds {
    summary.fields == (old summary).fields + fields.size
      and summary.bytes == (old summary).bytes + size_of(fields)
  }

  at = take_part(job, fields.sum(planned => Int(planned.size else 0)))
  var out = Writer.new(at, output.block_size)
  for done, planned in fields {
    spec size_done = fields[..done].sum(each => each.size else 0)

    invariant out.end() == at + size_done

    Aligned { size, is_confirmed } = align(planned.field, mask, region, edit out)
    if size != planned.size { fail io.Error { path: job.from.name, reason: :changed } }
    summary.add(Summary { fields: 1, confirmed: Int(is_confirmed), bytes: size })
  }

  out.finish()
}

// Returns false, and posts nothing, if one of the file's jobs has gone wrong.
pub fn post(take job: Job) -> Bool {
  // A thread is started with each job until there's one for each core, and stays to the end.
  _ = Threads.start(0)
  Jobs.post(job)
}

// Returns how a job ended, or none if it hasn't yet. That's only told once.
pub fn try_collect(file: Int, number: Int) -> JobEnd? { Jobs.collect(file, number) }

pub fn collect(file: Int, number: Int) -> JobEnd {
  :ok(end) = job_ended.derive(file).wait_for_item(() => Jobs.collect(file, number))
    else panic("nothing cancels a file")
  end
}

// Call this once all of a file's jobs have been collected. Returns how much of the output they
// took.
pub fn forget(file: Int) -> Size { Jobs.forget(file) }
