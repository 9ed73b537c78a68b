# thrust

A library, called from C, that turns a ferry captain's requested push and turn into commands for
swiveling thrusters. SPEC.md describes it, and NOTES.md has its rules.
