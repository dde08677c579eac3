// Decides how much is worked on at once, within the system's limit on open files.

// Files mostly wait for the disk, which works best with several to save.
const max_files = 16

// More than this would only wait for the disk, and each takes memory.
const max_threads = 16

// A file holds its input, its draft and the output folder twice, and for a moment one more.
const descriptors_per_file = 5
const descriptors_per_thread = 2

pub data Capacity { files: Int, threads: Int }

// Half of the limit is left for the standard streams, the runtime and whatever the caller left
// open.
pub fn Capacity.within(descriptors: Int, cores: Int) -> Capacity {
  require cores >= 1

  // It takes no more than its half, if that's enough for one file and one thread.
  claim (result.files, result.threads) == (1, 1)
    or result.files * descriptors_per_file + result.threads * descriptors_per_thread
      <= descriptors / 2

  // No usual limit slows a run down.
  claim if descriptors >= 256 {
    result.files == max_files and result.threads == min(cores, max_threads)
  }

  room = descriptors / 2
  threads =
    ((room - descriptors_per_file) / descriptors_per_thread).clamp(1, min(cores, max_threads))
  files = ((room - threads * descriptors_per_thread) / descriptors_per_file).clamp(1, max_files)
  Capacity { files, threads }
}

expect Capacity.within(16, 4) == Capacity { files: 1, threads: 1 }
expect Capacity.within(64, 4) == Capacity { files: 4, threads: 4 }
