# Intergreen

Draw the paths through a junction in a terminal, and get the pauses needed between their green lights.
