# Notes

## Open questions about the spec
- **What is a power limit?** It's taken to be each thruster's greatest thrust, in newtons. There's
  no limit on what they draw together. A controller that's short of power can report thrusters as
  weakened.
- **Are there thrusters that don't swivel, or that reverse?** The spec names only swiveling ones, so
  each turns all the way round and pushes one way. There are no tunnel thrusters.
- **How small is a nudge?** It's taken to be 2% of what all the thrusters can give.

## Rules that must always hold
1. No thruster is asked to push harder, or to swing faster, than it can.
2. A failed thruster is dropped on the same tick.
3. The force and moment that I'm told are the ones that the commands produce.
4. When there's too little thrust, my heading comes first, and I'm told what was given up.
5. If the thrusters can give what I ask and I hold the stick there, I get it.
6. A small nudge of the stick doesn't send the thrusters spinning around.
