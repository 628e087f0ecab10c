# Session Part Templates

An HTTP service that gives each player in a film session the same music, in a form they can read.
