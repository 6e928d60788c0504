#!/usr/bin/env python3
"""Compares the built program's table and gauges with a second plain solver.

This one works in doubles, and unloads by stresses and moments where the program adds up each
layer's set. So a metal that's on the very edge of the tolerance could fall on the other side, but
none changes an angle in these batches.
"""
import math
import os
import re
import statistics
import subprocess

METALS = [(0.0005 * 60 ** (i / 1023), j / 128) for j in range(65) for i in range(1024)]
LEEWAY = 1.2  # the usual tolerance, and 0.2 degrees for the gaps between the metals

# The thickness, the pipes, the angles and the tests
BATCHES = [
    (0.9, [21.3, 60.3], [45, 90, 135, 180], [(21.3, 90, 86), (21.3, 180, 172), (60.3, 120, 108.5)]),
    (0.3, [4, 25, 100], [1, 30, 90, 270, 360], [(25, 90, 61)]),
    (2.5, [16, 48.3, 168.3], [10, 90, 180, 350], [(16, 90, 88.5), (168.3, 135, 117)]),
]


def kept(metal, thickness, pipe):
    strength, hardening = metal
    curvature = 2 / (pipe + thickness)
    moment = stiffness = 0
    for layer in range(32):
        height = (layer + 0.5) / 32 * thickness / 2
        stretch = height * curvature
        moment += min(stretch, strength * stretch**hardening) * height
        stiffness += height * height
    return 1 - moment / stiffness / curvature


def overbend(share, wanted):
    return min(math.ceil(wanted / share - 0.5), 361) if share > 1e-9 else 361


def expected_rows(thickness, pipes, angles, tests):
    metals = METALS
    for pipe, bent_to, after in tests:
        metals = [m for m in metals if abs(bent_to * kept(m, thickness, pipe) - after) <= LEEWAY]
    for pipe in pipes:
        shares = [kept(metal, thickness, pipe) for metal in metals]
        for wanted in angles:
            angle = statistics.median_low(overbend(share, wanted) for share in shares)
            if angle <= 360:
                yield wanted, angle


for thickness, pipes, angles, tests in BATCHES:
    lines = [f"thickness {thickness}", "stretch 20%"]
    lines += [f"pipes {pipe}" for pipe in pipes] + [f"angles {angle}" for angle in angles]
    lines += [f"test {pipe} {bent_to} {after}" for pipe, bent_to, after in tests]
    command = [os.environ["PROGRAM"], "--gauges", "gauges.html"]
    table = subprocess.check_output(command, input="\n".join(lines), encoding="utf-8")
    with open("gauges.html", encoding="utf-8") as file:
        gauges = file.read()

    expected = list(expected_rows(thickness, pipes, angles, tests))
    for pattern, text in [(r"\n +(\d+)° +(\d+)°", table), (r"(\d+)°</tspan> \((\d+)°\)", gauges)]:
        found = [(int(wanted), int(angle)) for wanted, angle in re.findall(pattern, text)]
        assert found == expected, f"{lines}: expected {expected}, but got {found}"
