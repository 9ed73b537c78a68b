// Turns a captain's requested push and turn into commands for swiveling thrusters.
