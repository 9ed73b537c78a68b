import random
import ./effort { Effort }
import ./rig { Rig, ferry, random_request }

test "the moment is held on every tick while the push changes" {
  set_time_limit(120s)
  var rng = random.new(1)
  for _ in 0..100 {
    var rig = Rig.new(ferry())
    for _ in 0..rng.below(3) { rig.readings[rng.below(4)].health = :failed }
    first = random_request(edit rng, 150e3)
    expect rig.hold(first).turn == :met

    second = Effort { ..random_request(edit rng, 300e3), moment: first.moment }
    for _ in 0..300 { expect rig.tick(second).shortfall.moment.abs() < 10e3 }

    // The swings were slowed and not stopped.
    expect rig.hold(second).push != :catching_up
  }
}
