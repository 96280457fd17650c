// Runs the kernel many times, with costs that are drawn from the histograms' own counts.
import parallel
import random
import ./histogram { Histogram }
import ./kernel
import ./units { Time }
import ./workload { Workload }

// Returns a list for each task, with the number of runs in which each of its jobs was late. Each
// run has its own stream of random numbers, so the result doesn't depend on the number of cores.
pub fn late_counts(workload: Workload, runs: Size, seed: Int) -> List<List<Int>> {
  samplers = workload.tasks.map(task => Sampler.of(task.histogram))
  zeros = workload.tasks.map(task => List.filled(task.jobs_before(workload.span), 0))
  on_time = parallel.fold(
    runs,
    16,
    zeros,
    (edit counts, run) => {
      var rng = random.stream(seed, run)
      kernel.run(
        workload,
        (level, _) => samplers[level].draw(edit rng),
        (level, job) => { counts[level][job] += 1 },
      )
    },
    (edit counts, take more) => {
      for level, jobs in more {
        for job, count in jobs { counts[level][job] += count }
      }
    },
  )

  on_time.map(jobs => jobs.map(count => runs - count))
}

// Lines the measured runs up in order of time. `ends` says where each bin's runs end.
type Sampler { ends: List<Int>, times: List<Time>, total: Int }

fn Sampler.of(histogram: Histogram) -> Sampler {
  var ends = List<Int>(), total = 0
  for bin in histogram.bins {
    total += bin.count
    ends.push(total)
  }

  Sampler { ends, times: histogram.bins.map(bin => bin.time), total }
}

fn Sampler.time_of(self, run: Int) -> Time { @times[@ends.partition_point(end => end <= run)] }

fn Sampler.draw(self, edit rng: random.Rng) -> Time { @time_of(rng.below(@total)) }
