# The Wall of Unfinished Orders
A library for Go that simulates batch picking into a wall of order cubbies.
