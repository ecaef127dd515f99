test "the law gives linear scaling, Amdahl's, or a peak" {
  expect Scaling.law(Law {}).speedup(8) == 8.0
  expect Scaling.law(Law { serial: 0.25 }).speedup(5) == 2.5
  crowded = Scaling.law(Law { crosstalk: 0.0625 })
  expect crowded.speedup(3) < crowded.speedup(4) and crowded.speedup(4) > crowded.speedup(5)
}

test "a list starts at two workers, and its last speedup holds for more" {
  listed = Scaling.listed([1.5, 1.75])
  expect [1, 2, 3, 9].map(workers => listed.speedup(workers)) == [1.0, 1.5, 1.75, 1.75]
}

test "varied jobs stay near their mean, and repeat" (seed: u64) {
  jobs = varied_jobs(50, 10ms, seed)
  expect jobs.all(job => 5ms <= job <= 15ms) and jobs == varied_jobs(50, 10ms, seed)
  expect jobs.min() != jobs.max()
}
