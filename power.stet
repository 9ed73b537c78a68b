// What the thrusters draw from their switchboards.

import ./rules
import ./thruster { Command, Thruster, switchboard_count }

// Watts, for each switchboard.
pub type Watts = [F64; switchboard_count]

pub fn draws_of(thrusters: [Thruster], commands: [Command]) -> Watts {
  require commands.size == thrusters.size
  proved require every thruster in thrusters { rules.is_valid(thruster) }
  claim every board, draw in result {
    identical(draw, rules.draw_of(thrusters, commands, board, commands.size))
  }

  var draws: Watts = [0.0; switchboard_count]
  for i, thruster in thrusters {
    draws[thruster.switchboard] += thruster.draw(commands[i].thrust)
  }

  draws
}
