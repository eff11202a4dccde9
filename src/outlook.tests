test "the bound combines chains and environments" {
  jobs = [
    Job { name: "build", minutes: 4 },
    Job { name: "test", minutes: 6, needs: [0] },
    Job { name: "audit", minutes: 9, environments: ["staging"] },
    Job { name: "ping", minutes: 1, environments: ["staging"] },
    Job { name: "probe", minutes: 2, environments: ["staging"] },
  ]

  outlook = Outlook(jobs)
  expect outlook.minutes_from(0) == 6 + 4
  expect outlook.minutes_left(jobs, BitSet(), [0, 2, 3, 4]) == 9 + 4 + 1
  expect outlook.minutes_left(jobs, BitSet.of([0, 2]), [1, 3, 4]) == 6 + 1
  expect outlook.minutes_left(jobs, BitSet.of([0, 1, 2, 3, 4]), []) == 0
}
