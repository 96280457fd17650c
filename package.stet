stet 55 sha384:26ddffcae810c9e652173bd82c143449b901fbec22662ef3d37be99e9c436ea6b13803723d2f2c6d0cbd96cded67af8a

// All that this program may access. If its code needs more, stet check says what to add.
limits src/main.stet
  may read args

  // The simulation is a second opinion, so it may not use the analysis's scheduling or rounding. It
  // may call nothing in src/ but its own code, so this covers helpers that are added later too. A
  // new module goes on this list, unless it's part of the simulation.
  only src/analysis, src/chance, src/convolution, src/cycle, src/decay, src/distribution, src/exact, src/forever, src/growth, src/headroom, src/histogram, src/load, src/main, src/measured, src/merge_plan, src/report, src/response, src/speed, src/stretch, src/task_file, src/units, src/verdict, src/warm_up, src/wide, src/workload may use src/ except src/kernel.stet, src/workload.Task.jobs_before

  // The analysis's own code is kept to the modules that need it.
  only src/main, src/report, src/verdict may use src/forever.stet
  only src/forever may use src/stretch.stet
  only src/analysis may use src/headroom.stet
  only src/forever may use src/warm_up.stet
  only src/headroom, src/warm_up may use src/decay.stet
  only src/decay, src/headroom, src/warm_up may use src/growth.stet
  only src/main, src/forever, src/stretch may use src/analysis.stet
  only src/analysis, src/convolution, src/forever, src/merge_plan, src/stretch may use src/distribution.stet
  only src/distribution may use src/convolution.stet, src/merge_plan.stet
  only src/analysis, src/forever may use src/response.stet
  only src/main, src/forever, src/report, src/response, src/workload may use src/cycle.stet
  only src/analysis may use src/workload.Task.is_released_at, src/workload.Task.release_after
  only src/analysis, src/report, src/response may use src/workload.Task.release_of
  only src/forever, src/verdict, src/report may use src/chance.Chance.rounded_up, src/chance.Bound.rounded_up

  // The analysis may not use the simulation's scheduling either.
  only src/main may use src/simulation.stet
  only src/simulation may use src/kernel.stet, src/workload.Task.jobs_before

  // Both get their running times from the one workload, so nothing else may rescale them.
  only src/workload may use src/speed.at_speed
  only src/speed may use src/histogram.Histogram.of
