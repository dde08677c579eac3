// What a worker does with some of a file's fields. It first prepares them, which gives their size,
// and then writes them to the part of the output that they're given. workers.stet says when.
import io
import ./align { Aligned, align, check_coasts, output_size, uncompress }
import ./compressed { Uncompressed }
import ./grib { Field }
import ./input { Extent, Input, OpenInput, Source }
import ./lattice { Lattice }
import ./mask { Mask }
import ./output { OpenOutput, Output, Writer }
import ./refusal { Refusal }
import ./region { Region }

// A field, with the size that it'll have in the output, or none if it's going to be refused.
pub data Planned { field: Field, size: Size? }

// A field that has no size is still aligned, since its coastlines may give a better reason.
pub fn Planned.of(field: Field, points: Lattice, region: Region) -> Planned {
  Planned { field, size: output_size(field, points, region) catch Refusal(_) { none } }
}

// Some fields that follow each other in the output, or one whose size is only known once it's
// decoded, or one that's only to be checked.
pub type Work = planned(List<Planned>) | compressed(Field) | left_out(Field)

// Files are numbered as the command line lists them, and jobs from 0 through each file.
pub data Job { file: Int, number: Int, work: Work, from: OpenInput, to: OpenOutput }

pub data Summary { fields: Size = 0, confirmed: Int = 0, left_out: Int = 0, bytes: Int = 0 }

pub type Problem = refused(Refusal) | failed(io.Error)

// Makes both kinds of failure one type, so that it can be kept and reported in its turn.
pub inline fn as_problem<T>(body: fn() -> T fails Refusal | io.Error) -> T fails Problem {
  body() catch e {
    fail match e {
      Refusal(refusal) => Problem.refused(refusal)
      io.Error(error) => Problem.failed(error)
    }
  }
}

// The summary is of the fields before the problem. A job that follows a problem may be dropped, and
// then has neither.
pub data JobEnd { summary: Summary = Summary {}, problem: Problem? = none }

pub fn Summary.add(edit self, more: Summary) {
  @fields += more.fields
  @confirmed += more.confirmed
  @left_out += more.left_out
  @bytes += more.bytes
}

// The fields that a job has to write, and where their bytes are, or why it can't go on.
pub type Prepared = ready(List<Planned>, Source) | stopped(Problem)

// How much of the output a job takes.
pub spec fn size_of(prepared: Prepared) -> Int {
  if prepared is :ready(fields, _) { fields.sum(planned => planned.size else 0) } else { 0 }
}

pub fn Prepared.size(self) -> Int {
  :ready(fields, _) = self else return 0
  fields.sum(planned => Int(planned.size else 0))
}

pub fn Prepared.bytes_held(self) -> Int {
  if self is :ready(_, :expanded(bytes)) { bytes.size } else { 0 }
}

pub fn Job.prepare(self, mask: Mask, region: Region) -> Prepared {
  with Input = @from {
    as_problem(() => @work.prepare(mask, region)) catch problem { :stopped(problem) }
  }
}

fn Work.prepare(self, mask: Mask, region: Region) -> Prepared {
  match self {
    :planned(fields) => :ready(fields, :in_place)
    :compressed(given) => {
      Uncompressed { field, source } = take uncompress(given, mask.lattice)
      planned = with Input = source { Planned.of(field, mask.lattice, region) }
      :ready([planned], source)
    }
    :left_out(field) => {
      check_left_out(field, mask)
      :ready([], :in_place)
    }
  }
}

// A field that's left out still holds its file back, but is passed over if it would be refused.
fn check_left_out(field: Field, mask: Mask) {
  if field.bitmap is some(:outside) { return }  // That's known without reading any of it.
  check_coasts(field, mask) catch Refusal(refusal) {
    if refusal is :wrong_orientation(_) { fail refusal }
  }
}

pub fn Job.finish(self, prepared: Prepared, part: Extent, mask: Mask, region: Region) -> JobEnd {
  claim if result.problem is none { prepared is :ready(_, _) and write_fields returned _ }

  match prepared {
    :stopped(problem) => JobEnd { problem }
    :ready(fields, source) => with Input = @from, Input = source, Output = @to {
      var summary = Summary { left_out: Int(@work is :left_out(_)) }
      as_problem(() => write_fields(self, fields, part, mask, region, edit summary)) catch problem {
        return JobEnd { summary, problem }
      }

      JobEnd { summary }
    }
  }
}

fn write_fields(
  job: Job,
  fields: [Planned],
  part: Extent,
  mask: Mask,
  region: Region,
  edit summary: Summary,
) {
  // It writes from the start of the job's part of the output to the very end of that part.
  claim before Writer.new(at, _) { at == part.at }
  claim if succeeds {
    last Writer.finish(out) returned _ and out.at == part.at + part.size
  }

  claim if succeeds {
    summary.fields == (old summary).fields + fields.size
      and summary.bytes == (old summary).bytes + part.size
  }

  var out = Writer.new(part.at, output.block_size)
  for done, planned in fields {
    spec size_done = fields[..done].sum(each => each.size else 0)

    invariant out.end() == part.at + size_done
    invariant summary.fields == (old summary).fields + done
    invariant summary.bytes == (old summary).bytes + size_done

    Aligned { size, is_confirmed } = align(planned.field, mask, region, edit out)
    if size != planned.size { fail io.Error { path: job.from.name, reason: :changed } }
    summary.add(Summary { fields: 1, confirmed: Int(is_confirmed), bytes: size })
  }

  if out.end() != part.end() { panic("a job's part has the size that it told") }
  out.finish()
}
