// How a switchboard's draw depends on its thrusts.

part of power

proof fn fallbacks_are_covered(
  envelopes: [Envelope],
  before: [Envelope],
  thrusters: [Thruster],
  budgets: Watts,
  board: Int,
) {
  require are_cut_back(envelopes, before, thrusters, budgets), 0 <= board < switchboard_count
  require every thruster in thrusters { rules.is_valid(thruster) }
  require every i, envelope in before { envelope.fits(thrusters[i]) }
  require budgets[board] >= 0.0

  spec fallbacks = fallbacks_of(envelopes, thrusters)
  claim rules.covers(budgets, thrusters, fallbacks, board)

  (ramp_floors, lowest_steps) = (ramp_floors_of(before), lowest_steps_of(before, thrusters))
  match rules.cutback_on(board, budgets, thrusters, ramp_floors, lowest_steps) {
    :within_ramp => same_draw(thrusters, fallbacks, lowest_steps, board, thrusters.size)
    :to_step_below => {
      prove every i, thruster in thrusters {
        if thruster.switchboard == board { is_same_or_less(thruster, fallbacks[i], ramp_floors[i]) }
      } by {
        narrowed_a_little(envelopes[i], thruster)
      }

      less_draw(thrusters, fallbacks, ramp_floors, board, thrusters.size)
    }
    :any_distance => {
      prove every i, thruster in thrusters {
        if thruster.switchboard == board { fallbacks[i] == 0.0 }
      } by {
        narrowed_a_little(envelopes[i], thruster)
      }

      no_draw(thrusters, fallbacks, board, thrusters.size)
    }
  }
}

// A switchboard's draw depends only on its own thrusters' thrusts.
pub proof fn same_draw(thrusters: [Thruster], a: [F64], b: [F64], board: Int, count: Int) {
  require a.size == thrusters.size, b.size == thrusters.size, 0 <= count <= thrusters.size
  require every i, thruster in thrusters {
    if thruster.switchboard == board { identical(a[i], b[i]) }
  }

  claim identical(
    rules.draw_of_first(thrusters, a, board, count),
    rules.draw_of_first(thrusters, b, board, count),
  )

  if count > 0 { same_draw(thrusters, a, b, board, count - 1) }
}

// And less thrust never draws more.
pub proof fn less_draw(thrusters: [Thruster], a: [F64], b: [F64], board: Int, count: Int) {
  require a.size == thrusters.size, b.size == thrusters.size, 0 <= count <= thrusters.size
  require every thruster in thrusters { rules.is_valid(thruster) }
  require every i, thruster in thrusters {
    if thruster.switchboard == board { is_same_or_less(thruster, a[i], b[i]) }
  }

  claim 0.0
    <= rules.draw_of_first(thrusters, a, board, count)
    <= rules.draw_of_first(thrusters, b, board, count)

  if count > 0 {
    last = count - 1
    less_draw(thrusters, a, b, board, last)
    if thrusters[last].switchboard != board { return }

    less_watts(thrusters[last], a[last], b[last])
    less_sum(
      rules.draw_of_first(thrusters, a, board, last),
      rules.draw_of_first(thrusters, b, board, last),
      rules.watts(thrusters[last], a[last]),
      rules.watts(thrusters[last], b[last]),
    )
  }
}

// The prover can't compare two square roots that are only a rounding apart. It needn't, since a
// thrust is only moved to the step below if that's more than the slack away.
pub spec fn is_same_or_less(thruster: Thruster, a: F64, b: F64) -> Bool {
  0.0 <= a <= b <= thruster.max_thrust
    and (identical(a, b) or b - a > least_slack * thruster.max_thrust)
}

proof fn less_watts(thruster: Thruster, a: F64, b: F64) {
  require rules.is_valid(thruster), is_same_or_less(thruster, a, b)
  claim 0.0 <= rules.watts(thruster, a) <= rules.watts(thruster, b)

  (x, y) = (a / thruster.max_thrust, b / thruster.max_thrust)

  // The roots are in order, and then so is each product.
  prove 0.0 <= x.sqrt() <= y.sqrt() <= 2.0
  prove x * x.sqrt() <= y * x.sqrt()
  prove y * x.sqrt() <= y * y.sqrt()
  prove 0.0 <= x * x.sqrt()
  prove y * y.sqrt() <= 5.0
  prove thruster.rated_power * (x * x.sqrt()) <= thruster.rated_power * (y * y.sqrt())
}

proof fn less_sum(a: F64, b: F64, c: F64, d: F64) {
  require 0.0 <= a <= b, 0.0 <= c <= d
  claim 0.0 <= a + c <= b + d

  prove a + c <= b + c
}

proof fn no_draw(thrusters: [Thruster], thrusts: [F64], board: Int, count: Int) {
  require thrusts.size == thrusters.size, 0 <= count <= thrusters.size
  require every thruster in thrusters { rules.is_valid(thruster) }
  require every i, thruster in thrusters {
    if thruster.switchboard == board { thrusts[i] == 0.0 }
  }

  claim rules.draw_of_first(thrusters, thrusts, board, count) == 0.0

  if count > 0 {
    no_draw(thrusters, thrusts, board, count - 1)
    prove if thrusts[count - 1] == 0.0 {
      rules.watts(thrusters[count - 1], thrusts[count - 1]) == 0.0
    }
  }
}
