// Dries small lots of coffee on a farm's beds, for a planner that's written in C.
