# Steel cut from an oil drum. Lengths are in mm, and angles are turned from flat.
thickness 0.9
stretch 12%           # the most that the surface may stretch
pipes 6 21.3 60.3     # outside diameters
angles 45 90 135 180  # the angles that you want

# The pipe, the angle bent to, and the angle after letting go
test 21.3 90 86
test 21.3 180 172
test 60.3 120 108.5
