#!/usr/bin/env python3
"""Does what an engineer does with the built program's drawings, and shares none of its code.

It measures the templates, pins them together, and swings bar DC (the program turns bar AB) in
small steps, always closing the loop at the nearer place. Points are complex numbers, with y up.
"""
import cmath
import json
import math
import os
import random
import re
import subprocess
import xml.etree.ElementTree as xml
from pathlib import Path

SVG = "{http://www.w3.org/2000/svg}"
PAIR = r"(-?[\d.]+),(-?[\d.]+)"
STEPS = 300


def points_in(text):
    without_radii = re.sub(r"A\S+ 0 0 0", "", text)
    return [complex(float(x), -float(y)) for x, y in re.findall(PAIR, without_radii)]


def open_drawing(name):
    """Returns a drawing's groups, having checked that one unit is one millimeter."""
    root = xml.parse(f"drawings/{name}.svg").getroot()
    _, _, width, height = root.get("viewBox").split()
    assert (root.get("width"), root.get("height")) == (width + "mm", height + "mm")
    groups = list(root.iter(SVG + "g"))
    assert all(re.fullmatch(rf"translate\({PAIR}\)", group.get("transform")) for group in groups)
    return groups


def cut_out():
    """Returns each link's holes by letter and the points on its outline, under its letters."""
    links = {}
    for group in open_drawing("templates"):
        if group.get("class") != "link":
            continue
        centers = [complex(float(c.get("cx")), -float(c.get("cy"))) for c in group.iter(SVG + "circle")]
        words = {text.text: points_in(text.get("transform"))[0] for text in group.iter(SVG + "text")}
        holes = {
            letter: min(centers, key=lambda center: abs(center - words[letter]))
            for letter in "ABCD" if letter in words
        }
        first, second = holes.values()
        [label] = [word for word in words if re.fullmatch(r"[\d.]+ mm", word)]
        assert abs(abs(first - second) - float(label[:-3])) < 0.007, label
        links["".join(holes)] = holes, points_in(group.find(SVG + "path").get("d"))
    assert sorted(links) == ["AB", "AD", "BC", "CD"], sorted(links)
    return links


def allows(plate, spot):
    def has(region):
        if region["shape"] == "circle":
            return abs(spot - complex(*region["center"])) <= region["radius"] + 0.001
        (left, right), (low, high) = region["x"], region["y"]
        return left - 0.001 <= spot.real <= right + 0.001 and low - 0.001 <= spot.imag <= high + 0.001
    return any(map(has, plate["regions"]))


def is_inside(loops, spot):
    crossings = 0
    for loop in loops:
        for p, q in zip(loop, loop[1:] + loop[:1]):
            if (p.imag > spot.imag) != (q.imag > spot.imag):
                crossings += (p + (q - p) * (spot.imag - p.imag) / (q.imag - p.imag)).real > spot.real
    return crossings % 2 == 1


def check_drawings(request):
    links = cut_out()
    length = {name: abs(holes[name[0]] - holes[name[1]]) for name, (holes, _) in links.items()}
    thigh, shin = links["AD"][0], links["BC"][0]
    assert all(allows(request["thigh"], hole) for hole in thigh.values())
    assert all(allows(request["shin"], hole) for hole in shin.values())
    [sweep] = [group for group in open_drawing("sweep") if group.get("class") == "sweep"]
    loops = [points_in(loop) for loop in sweep[0].get("d").split("Z")[:-1]]
    open_drawing("poses")

    def wanted(pose, letter):
        return complex(pose["x"], pose["y"]) + shin[letter] * cmath.rect(1, math.radians(pose["angle"]))

    a, d = thigh["A"], thigh["D"]
    b, c = (wanted(request["poses"][0], letter) for letter in "BC")
    turns = []
    for pose in request["poses"][1:]:
        turns.append(cmath.phase((wanted(pose, "C") - d) / (c - d)))
        for step in range(STEPS + 1):
            c = d + (c - d) / abs(c - d) * cmath.rect(length["CD"], turns[-1] / STEPS if step else 0)
            opening = math.acos((length["AB"] ** 2 + abs(c - a) ** 2 - length["BC"] ** 2)
                                / (2 * length["AB"] * abs(c - a)))
            closings = [a + cmath.rect(length["AB"], cmath.phase(c - a) + s * opening) for s in (1, -1)]
            b = min(closings, key=lambda closing: abs(closing - b))

            for back, joint, on in [(d, a, b), (a, b, c), (b, c, d), (c, d, a)]:
                angle = abs(math.degrees(cmath.phase((back - joint) / (on - joint))))
                assert min(angle, 180 - angle) > request["min_joint_angle"] - 0.05, angle

            if step % 60 == 0:
                pivots = {"A": a, "B": b, "C": c, "D": d}
                for first, second in ["AB", "BC", "CD"]:
                    holes, outline = links[first + second]
                    turn = (pivots[second] - pivots[first]) / (holes[second] - holes[first])
                    for spot in outline:
                        assert is_inside(loops, pivots[first] + (spot - holes[first]) * turn)
        assert abs(b - wanted(pose, "B")) < 0.05 and abs(c - wanted(pose, "C")) < 0.05, pose
    assert turns[0] * turns[1] > 0, "it has to turn back to reach the third pose"


def is_designed(request, grid):
    Path("request.json").write_text(json.dumps(request))
    command = [os.environ["PROGRAM"], "request.json", "--out", "drawings", "--grid", str(grid)]
    run = subprocess.run(command, capture_output=True, text=True, timeout=120)
    print(json.dumps(request), run.stdout, run.stderr, sep="\n")
    if run.returncode == 1 and run.stderr.startswith("fourbar: no linkage"):
        return False
    assert run.returncode == 0
    check_drawings(request)
    return True


def random_request(rng, scale):
    def number(limit):
        return rng.uniform(-limit, limit) * scale

    def plate():
        regions = [
            {"shape": "box", "x": [-90 * scale, 0], "y": [-90 * scale, 90 * scale]},
            {"shape": "circle", "center": [40 * scale, number(40)], "radius": 50 * scale},
        ]
        return {"regions": regions, "covers": [[number(99), number(99)] for _ in range(rng.randrange(4))]}

    turn, heading = rng.uniform(-50, 50), rng.uniform(-180, 180)
    poses = [{"x": number(30), "y": number(30), "angle": heading + i * turn} for i in range(3)]
    return {"poses": poses, "thigh": plate(), "shin": plate(), "min_joint_angle": rng.choice([5, 15])}


knee = json.loads((Path(__file__).parent / "../examples/knee.json").read_text())
assert is_designed(knee, 40)
assert is_designed({**knee, "poses": knee["poses"][::-1], "link_width": 5}, 80)

# At the larger scale, the coordinates come near their limit.
rng = random.Random(1)
for scale, count in [(1, 16), (10_000, 6)]:
    designed = sum(is_designed(random_request(rng, scale), 14) for _ in range(count))
    assert designed >= count // 3, f"only {designed} of {count} requests had a linkage"
