# Lifting Between Shifts

A workout service for offshore crews. It chooses each next set from the last one, the plates on
board and the time spent away.
