import ./models { best_possible, chosen_total, gets_best_plan, missed_seeds }
import ./pipeline { Pipeline, Step }
import ./samples {
  crowded_pipeline, random_pipeline, report_on, tight_pipeline, tricky_pipeline,
  tricky_pipeline_in_order,
}

test "sixteen jobs that compete for environments get their best plan" {
  order = "s1_0 s4_3 s1_2 s4_0 s2_0 s2_1 s4_1 s0_0 s0_2 s3_0 s4_5 s3_4 s2_2 s1_3 s2_6 s1_1"
  report = report_on(tricky_pipeline_in_order(order).steps)
  expect report == """
    Pipeline shop
      Before: 212 minutes
      After:  163 minutes in 5 stages
      Saved:  49 minutes
      Without shifting jobs, it would take 128 minutes more.

    Schedule
      Stage  Job   Minutes  Old start  New start  Added wait
          1  s0_0       30          0          0           0
          1  s0_2       29          0          0           0
          1  s3_4        2          0          0           0
          2  s1_0       10         79         30         -49
          2  s1_2       10         88         30         -58  shifted from stage 3
          2  s1_3        6         30         30           0
          2  s1_1        7        115         30         -85  shifted from stage 5
          3  s2_6       45         29         40          11  shifted from stage 2
          3  s2_0       60         89         40         -49
          3  s2_1       49         30         40          10
          3  s4_5       59          0         40          40  shifted from stage 1
          3  s2_2       54         98         40         -58  shifted from stage 4
          4  s3_0        3        149        100         -49
          5  s4_3       58         30        103          73  shifted from stage 2
          5  s4_0       60        152        103         -49
          5  s4_1       36         79        103          24  shifted from stage 2

    Environments whose jobs now run in a different order
      f
        was: s0_0, s4_3, s1_2, s2_2
        now: s0_0, s1_2, s2_2, s4_3
      a
        was: s0_0, s2_1, s4_1, s1_1, s3_0
        now: s0_0, s1_1, s2_1, s3_0, s4_1
      e
        was: s2_1, s1_0, s4_0
        now: s1_0, s2_1, s4_0

    Failures that would now block unrelated work
      s0_0 blocks s1_2, s1_1, s2_6, s2_1, s4_5, s2_2, s4_3, s4_1
      s0_2 blocks s1_0, s1_2, s1_3, s1_1, s2_0, s2_1, s4_5, s2_2, s4_3, s4_1
      s3_4 blocks s1_0, s1_2, s1_3, s1_1, s2_6, s2_0, s2_1, s4_5, s2_2, s3_0, s4_3, s4_0, s4_1
      s1_0 blocks s2_6, s2_1, s4_5, s2_2, s4_3, s4_1
      s1_2 blocks s2_6, s2_0, s2_1, s4_5, s2_2, s3_0, s4_3, s4_0, s4_1
      s1_3 blocks s2_6, s2_0, s2_1, s4_5, s2_2, s3_0, s4_3, s4_0, s4_1
      s1_1 blocks s2_6, s2_0, s2_1, s4_5, s2_2, s3_0, s4_3, s4_0, s4_1
      s2_6 blocks s4_3, s4_1
      s2_0 blocks s4_3, s4_1
      s2_1 blocks s3_0, s4_3, s4_0, s4_1
      s4_5 blocks s3_0, s4_3, s4_0, s4_1
      s2_2 blocks s3_0, s4_3, s4_0, s4_1
      s3_0 blocks s4_3, s4_1

    """
}

test "pipelines of sixteen jobs get the best possible time" {
  set_time_limit(120s)
  missed = missed_seeds(250, seed => {
    pipelines = [
      tight_pipeline(seed, 16),
      tricky_pipeline(seed, 4),
      crowded_pipeline(seed, 16),
      random_pipeline(seed, 16),
    ]

    pipelines.all(pipeline => best_possible(pipeline.steps)?.0 == chosen_total(pipeline))
  })

  expect missed == []
}

test "the order of the input doesn't hide the best plan" (seed: u64) {
  expect gets_best_plan(tricky_pipeline(seed, 0))
}

test "a priority that costs nothing doesn't hide the best plan" (seed: u64) {
  plain = tricky_pipeline(seed, 0)
  steps =
    plain.steps.map(step => if step.name == "s0_0" { Step { ..step, priority: 1 } } else { step })
  expect gets_best_plan(Pipeline("shop", steps))
}

test "these tight pipelines of 17 to 24 jobs get the best possible time too" {
  set_time_limit(120s)
  missed = missed_seeds(200, seed => {
    pipeline = tight_pipeline(seed, 17 + Size(seed % 8))

    // The first five jobs are a chain, which no plan can be quicker than.
    chosen_total(pipeline) == pipeline.steps[..5].sum(step => Int(step.minutes))
  })

  expect missed == []
}
