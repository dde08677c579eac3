// Runs jobs on every core. Each is written straight to its own place in its file's output.
//
// That place depends on the sizes of the fields before it, and a compressed field's is only known
// once it's decoded. So a worker prepares a job and tells its size, and then holds it until its
// place is known. Meanwhile it may prepare others.
import cores
import tasks
import ./input { Extent }
import ./job { Job, JobEnd, Prepared, size_of }
import ./mask { Mask }
import ./parts { Parts }
import ./region { Region }

type FileJobs {
  parts: Parts = Parts.new(),
  waiting: Deque<Job> = Deque(),
  running: Int = 0,
  ended: Map<Int, JobEnd> = Map(),
  has_gone_wrong: Bool = false,
}

pub type Board { files: Map<Int, FileJobs> = Map(), is_closed: Bool = false }

pub locked port Jobs = Board { post, next, tell_size, end, collect, forget, close }
pub locked port Threads = cores.Crew<Int>

// A worker with room for another job waits on the first, and one without on the second.
const job_posted = tasks.Notify.new()
const job_placed = tasks.Notify.new()
const job_ended = tasks.Notify.new()

fn Board.post(edit self, take job: Job) -> Bool {
  edit jobs = @files.get_or_insert(job.file, FileJobs {})
  if jobs.has_gone_wrong { return false }
  jobs.waiting.push_back(job)
  job_posted.wake_one()
  true
}

// A job that's placed is given by its position among those that the worker holds.
pub type Next = placed(Int, Extent) | job(Job) | closed

// Takes the file and the number of each job that the worker holds.
fn Board.next(edit self, held: [(Int, Int)], has_room: Bool) -> Next? {
  claim if result is some(:placed(index, part)) {
    last Parts.take_part(_, number) returned taken and taken == part and number == held[index].1
  }

  for index, (file, number) in held {
    if @jobs_of(file).parts.take_part(number) is some(part) { return :placed(index, part) }
  }

  if has_room { @start_job() } else { none }
}

fn Board.jobs_of(self, file: Int) -> edit FileJobs {
  @files.get(file) else panic("a file isn't forgotten while it has jobs")
}

// The system lets only one core write to a file at a time, so the cores are spread over the files.
fn Board.start_job(edit self) -> Next? {
  choices = @files.filter_map((file, jobs) => if jobs.waiting.size > 0 {
    (jobs.running, file)
  } else {
    none
  })

  (_, file) = choices.min() else return if @is_closed { :closed } else { none }
  edit jobs = try @files.get(file)
  jobs.running += 1
  :job(try jobs.waiting.pop_front())
}

fn Board.tell_size(edit self, file: Int, number: Int, size: Size) {
  // The first job to be placed is the caller's own, and others may be any worker's.
  if @jobs_of(file).parts.add(number, size) > 1 {
    job_posted.wake_all()
    job_placed.wake_all()
  }
}

fn Board.end(edit self, file: Int, number: Int, take end: JobEnd) {
  edit jobs = @jobs_of(file)
  if end.problem is not none {
    jobs.has_gone_wrong = true
    while jobs.waiting.pop_front() is some(job) { jobs.ended[job.number] = JobEnd {} }
  }

  jobs.running -= 1
  jobs.ended[number] = end
  job_ended.derive(file).wake_all()
}

fn Board.collect(edit self, file: Int, number: Int) -> JobEnd? {
  edit jobs = try @files.get(file)
  jobs.ended.swap_remove(number)
}

fn Board.forget(edit self, file: Int) -> Size { @files.swap_remove(file)?.parts.end else 0 }

fn Board.close(edit self) {
  @is_closed = true
  job_posted.wake_all()
}

pub fn Board.new() -> Board { Board {} }

// Runs `body`, which may post jobs, and has to collect them all.
pub fn with_workers(mask: Mask, region: Region, body: concurrent fn() -> u8) -> u8 {
  cores.with_threads(
    Threads,
    () => {
      result = body()
      Jobs.close()
      result
    },
    _ => work(mask, region),
  )
}

// A worker prepares no more jobs while it holds this many, or this many bytes of expanded fields.
const max_held_jobs = 16
const max_held_bytes = 4 << 20

// A job that's waiting for its place.
data Held { job: Job, prepared: Prepared }

fn work(mask: Mask, region: Region) {
  var held = List<Held>()
  loop {
    ids = held.map(each => (each.job.file, each.job.number))
    has_room =
      held.size < max_held_jobs and held.sum(each => each.prepared.bytes_held()) < max_held_bytes
    change = if has_room { job_posted } else { job_placed }
    :ok(next) = change.wait_for_item(() => Jobs.next(ids, has_room)) else return
    match take next {
      :job(job) => held.push(Held { prepared: start(job, mask, region), job })
      :placed(index, part) => {
        Held { job, prepared } = held.remove(index)
        Jobs.end(job.file, job.number, job.finish(prepared, part, mask, region))
      }
      :closed => return
    }
  }
}

fn start(job: Job, mask: Mask, region: Region) -> Prepared {
  // Later jobs can't be placed without its size, so it tells that even if it has a problem.
  claim last Jobs.tell_size(file, number, size) returned _
    and (file, number, size) == (job.file, job.number, size_of(result))

  prepared = job.prepare(mask, region)
  Jobs.tell_size(job.file, job.number, prepared.size())
  prepared
}

// Returns false, and posts nothing, if one of the file's jobs has gone wrong.
pub fn post(take job: Job) -> Bool {
  // A thread is started with each job until the crew is full, and stays to the end.
  _ = Threads.start(0)
  Jobs.post(job)
}

// Returns how a job ended, or none if it hasn't yet. That's only told once.
pub fn try_collect(file: Int, number: Int) -> JobEnd? { Jobs.collect(file, number) }

pub fn collect(file: Int, number: Int) -> JobEnd {
  :ok(end) = job_ended.derive(file).wait_for_item(() => Jobs.collect(file, number))
    else panic("nothing cancels a file")
  end
}

// Call this once all of a file's jobs have been collected. Returns how much of the output they
// took.
pub fn forget(file: Int) -> Size { Jobs.forget(file) }
