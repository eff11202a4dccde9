const steps: List<Step> = [
  Step { name: "migrate", minutes: 1, environments: ["db", "prod"] },
  Step { name: "lint", minutes: 1 },
  Step { name: "deploy", minutes: 1, environments: ["cdn", "prod"] },
  Step { name: "purge", minutes: 1, environments: ["cdn"] },
]

test "only the given steps are grouped, and the environments go by their first use" {
  users = find_users(steps, [2, 1, 0])
  expect users.keys() == ["cdn", "prod", "db"]
  expect users.values() == [[2], [2, 0], [0]]
}

test "a job's rivals are the users of all its environments, including itself" {
  expect find_rivals(steps).map(set => set.list()) == [[0, 2], [], [0, 2, 3], [2, 3]]
}
