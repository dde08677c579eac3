// Aligns fields on every core. Each is written straight to its own place in its file's output.
//
// That place depends on the sizes of the fields before it, and a compressed field's is only known
// once it's decoded. So a worker prepares a job and tells its size, and then holds it until its
// place is known. Meanwhile it may prepare others.
import cores
import io
import tasks
import ./align { Aligned, align, check_coasts, output_size, uncompress }
import ./compressed { Uncompressed }
import ./grib { Field }
import ./input { Extent, Input, OpenInput, Source }
import ./lattice { Lattice }
import ./mask { Mask }
import ./output { OpenOutput, Output, Writer }
import ./parts { Parts }
import ./refusal { Refusal }
import ./region { Region }

// A field, with the size that it'll have in the output, or none if it's going to be refused.
pub data Planned { field: Field, size: Size? }

// A field that has no size is still aligned, since its coastlines may give a better reason.
pub fn Planned.of(field: Field, points: Lattice, region: Region) -> Planned {
  Planned { field, size: output_size(field, points, region) catch Refusal(_) { none } }
}

// Some fields that follow each other in the output, or one whose size is only known once it's
// decoded, or one that's only to be checked.
pub type Work = planned(List<Planned>) | compressed(Field) | left_out(Field)

// Files are numbered as the command line lists them, and jobs from 0 through each file.
pub data Job { file: Int, number: Int, work: Work, from: OpenInput, to: OpenOutput }

// How much of the output they take.
spec fn size_of(fields: [Planned]) -> Int { fields.sum(planned => planned.size else 0) }

pub data Summary { fields: Size = 0, confirmed: Int = 0, left_out: Int = 0, bytes: Int = 0 }

pub type Problem = refused(Refusal) | failed(io.Error)

// The summary is of the fields before the problem. A job that follows a problem may be dropped, and
// then has neither.
pub data JobEnd { summary: Summary = Summary {}, problem: Problem? = none }

pub fn Summary.add(edit self, more: Summary) {
  @fields += more.fields
  @confirmed += more.confirmed
  @left_out += more.left_out
  @bytes += more.bytes
}

type FileJobs {
  parts: Parts = Parts.new(),
  waiting: Deque<Job> = Deque(),
  running: Int = 0,
  ended: Map<Int, JobEnd> = Map(),
  has_gone_wrong: Bool = false,
}

pub type Board { files: Map<Int, FileJobs> = Map(), is_closed: Bool = false }

pub locked port Jobs = Board { post, next, tell_size, end, collect, forget, close }
pub locked port Threads = cores.Crew<Int>

// A worker with room for another job waits on the first, and one without on the second.
const job_posted = tasks.Notify.new()
const job_placed = tasks.Notify.new()
const job_ended = tasks.Notify.new()

fn Board.post(edit self, take job: Job) -> Bool {
  edit jobs = @files.get_or_insert(job.file, FileJobs {})
  if jobs.has_gone_wrong { return false }
  jobs.waiting.push_back(job)
  job_posted.wake_one()
  true
}

// A job that's placed is given by its position among those that the worker holds.
pub type Next = placed(Int, Extent) | job(Job) | closed

// Takes the file and the number of each job that the worker holds.
fn Board.next(edit self, held: [(Int, Int)], has_room: Bool) -> Next? {
  claim if result is some(:placed(index, part)) {
    last Parts.take_part(_, number) returned taken and taken == part and number == held[index].1
  }

  for index, (file, number) in held {
    if @jobs_of(file).parts.take_part(number) is some(part) { return :placed(index, part) }
  }

  if has_room { @start_job() } else { none }
}

fn Board.jobs_of(self, file: Int) -> edit FileJobs {
  @files.get(file) else panic("a file isn't forgotten while it has jobs")
}

// The system lets only one core write to a file at a time, so the cores are spread over the files.
fn Board.start_job(edit self) -> Next? {
  choices = @files.filter_map((file, jobs) => if jobs.waiting.size > 0 {
    (jobs.running, file)
  } else {
    none
  })

  (_, file) = choices.min() else return if @is_closed { :closed } else { none }
  edit jobs = try @files.get(file)
  jobs.running += 1
  :job(try jobs.waiting.pop_front())
}

fn Board.tell_size(edit self, file: Int, number: Int, size: Size) {
  // The first job to be placed is the caller's own, and others may be any worker's.
  if @jobs_of(file).parts.add(number, size) > 1 {
    job_posted.wake_all()
    job_placed.wake_all()
  }
}

fn Board.end(edit self, file: Int, number: Int, take end: JobEnd) {
  edit jobs = @jobs_of(file)
  if end.problem is not none {
    jobs.has_gone_wrong = true
    while jobs.waiting.pop_front() is some(job) { jobs.ended[job.number] = JobEnd {} }
  }

  jobs.running -= 1
  jobs.ended[number] = end
  job_ended.derive(file).wake_all()
}

fn Board.collect(edit self, file: Int, number: Int) -> JobEnd? {
  edit jobs = try @files.get(file)
  jobs.ended.swap_remove(number)
}

fn Board.forget(edit self, file: Int) -> Size { @files.swap_remove(file)?.parts.end else 0 }

fn Board.close(edit self) {
  @is_closed = true
  job_posted.wake_all()
}

pub fn Board.new() -> Board { Board {} }

// Runs `body`, which may post jobs, and has to collect them all.
pub fn with_workers(mask: Mask, region: Region, body: concurrent fn() -> u8) -> u8 {
  cores.with_threads(
    Threads,
    () => {
      result = body()
      Jobs.close()
      result
    },
    _ => work(mask, region),
  )
}

// A worker prepares no more jobs while it holds this many, or this many bytes of expanded fields.
const max_held_jobs = 16
const max_held_bytes = 4 << 20

// A job that's ready to be written. One that couldn't be prepared has a problem and no fields.
data Prepared {
  job: Job,
  fields: List<Planned> = [],
  source: Source = :in_place,
  left_out: Int = 0,  // How many fields were checked, and aren't to be written.
  problem: Problem? = none,
}

fn work(mask: Mask, region: Region) {
  var held = List<Prepared>()
  loop {
    ids = held.map(each => (each.job.file, each.job.number))
    has_room =
      held.size < max_held_jobs and held.sum(each => each.source.bytes_held()) < max_held_bytes
    change = if has_room { job_posted } else { job_placed }
    :ok(next) = change.wait_for_item(() => Jobs.next(ids, has_room)) else return
    match take next {
      :job(job) => held.push(start(job, mask, region))
      :placed(index, part) => {
        ready = held.remove(index)
        Jobs.end(ready.job.file, ready.job.number, finish(ready, part, mask, region))
      }
      :closed => return
    }
  }
}

fn start(job: Job, mask: Mask, region: Region) -> Prepared {
  // Later jobs can't be placed without its size, so it tells that even if it has a problem.
  claim last Jobs.tell_size(file, number, size) returned _
    and (file, number, size) == (job.file, job.number, size_of(result.fields))

  prepared = with Input = job.from {
    prepare(job, mask, region) catch e {
      Prepared {
        job,
        problem: match e {
          Refusal(refusal) => :refused(refusal)
          io.Error(error) => :failed(error)
        },
      }
    }
  }

  Jobs.tell_size(job.file, job.number, prepared.fields.sum(planned => Int(planned.size else 0)))
  prepared
}

fn prepare(job: Job, mask: Mask, region: Region) -> Prepared {
  match job.work {
    :planned(fields) => Prepared { job, fields }
    :compressed(given) => {
      Uncompressed { field, source } = take uncompress(given, mask.lattice)
      planned = with Input = source { Planned.of(field, mask.lattice, region) }
      Prepared { job, fields: [planned], source }
    }
    :left_out(field) => {
      check_left_out(field, mask)
      Prepared { job, left_out: 1 }
    }
  }
}

// A field that's left out still holds its file back, but is passed over if it would be refused.
fn check_left_out(field: Field, mask: Mask) {
  check_coasts(field, mask) catch Refusal(refusal) {
    if refusal is :wrong_orientation(_) { fail refusal }
  }
}

fn finish(ready: Prepared, part: Extent, mask: Mask, region: Region) -> JobEnd {
  claim if result.problem is none { ready.problem is none and write_fields returned _ }

  var summary = Summary { left_out: ready.left_out }
  problem: Problem? = with Output = ready.job.to {
    {
      with Input = ready.job.from, Input = ready.source {
        write_fields(ready, part, mask, region, edit summary)
      }

      ready.problem
    } catch e {
      match e {
        Refusal(refusal) => :refused(refusal)
        io.Error(error) => :failed(error)
      }
    }
  }

  JobEnd { summary, problem }
}

fn write_fields(ready: Prepared, part: Extent, mask: Mask, region: Region, edit summary: Summary) {
  // It writes from the start of the job's part of the output to the very end of that part.
  claim before Writer.new(at, _) { at == part.at }
  claim if succeeds {
    last Writer.finish(out) returned _ and out.at == part.at + part.size
  }

  claim if succeeds {
    summary.fields == (old summary).fields + ready.fields.size
      and summary.bytes == (old summary).bytes + part.size
  }

  Prepared { job, fields, .. } = ready
  var out = Writer.new(part.at, output.block_size)
  for done, planned in fields {
    spec size_done = fields[..done].sum(each => each.size else 0)

    invariant out.end() == part.at + size_done
    invariant summary.fields == (old summary).fields + done
    invariant summary.bytes == (old summary).bytes + size_done

    Aligned { size, is_confirmed } = align(planned.field, mask, region, edit out)
    if size != planned.size { fail io.Error { path: job.from.name, reason: :changed } }
    summary.add(Summary { fields: 1, confirmed: Int(is_confirmed), bytes: size })
  }

  if out.end() != part.end() { panic("a job's part has the size that it told") }
  out.finish()
}

// Returns false, and posts nothing, if one of the file's jobs has gone wrong.
pub fn post(take job: Job) -> Bool {
  // A thread is started with each job until the crew is full, and stays to the end.
  _ = Threads.start(0)
  Jobs.post(job)
}

// Returns how a job ended, or none if it hasn't yet. That's only told once.
pub fn try_collect(file: Int, number: Int) -> JobEnd? { Jobs.collect(file, number) }

pub fn collect(file: Int, number: Int) -> JobEnd {
  :ok(end) = job_ended.derive(file).wait_for_item(() => Jobs.collect(file, number))
    else panic("nothing cancels a file")
  end
}

// Call this once all of a file's jobs have been collected. Returns how much of the output they
// took.
pub fn forget(file: Int) -> Size { Jobs.forget(file) }
