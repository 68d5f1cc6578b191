// Random histories, compared with a plain version of the rules (model.tests).
import keys { KeyChecks }
import server/scenarios
import ../main { fake_keys, with_resellers }
import ../random_play

with scenarios
with Keys, KeyChecks = fake_keys()

test "the server agrees with a plain version of the rules" {
  set_time_limit(5m)
  seed = each(0..30)
  with_resellers((ann, bo, cy) => random_play.run(u64(seed), [ann, bo, cy], steps: 65))
}

test "the server agrees with the plain version when claims are extended" {
  set_time_limit(5m)
  seed = each(0..15)
  with_resellers(
    (ann, bo, cy) => random_play.run(u64(seed), [ann, bo, cy], steps: 140, with_extensions: true)
  )
}

test "the server agrees with the plain version when managers answer late" {
  set_time_limit(5m)
  seed = each(0..10)
  with_resellers(
    (ann, bo, cy) => random_play.run_with_late_answers(u64(seed), [ann, bo, cy], rounds: 4)
  )
}
