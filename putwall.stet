// Simulates batch picking into a wall of order cubbies, for a planner that's written in Go.
