 2.0 s:   2 kN to starboard, push catching up, turn met
15.0 s: REQUEST UNREADABLE, taken as a centered stick
20.0 s: 300 kN to starboard, push met, turn met
20.1 s: 226 kN to starboard, push given up, turn catching up
40.0 s: 226 kN to starboard, push given up, turn met
