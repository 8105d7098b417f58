#!/usr/bin/env python3
"""Does what an engineer does with the built program's drawings, and shares none of its code.

It measures the templates, pins them together, and swings bar DC (the program turns bar AB) in
small steps, always closing the loop at the nearer place. Points are complex numbers, with y up.
"""
import cmath
import itertools
import json
import math
import os
import random
import re
import subprocess
import xml.etree.ElementTree as xml
from pathlib import Path

SVG = "{http://www.w3.org/2000/svg}"
PAIR = r"(-?[\d.]+),(-?[\d.]+)"
STEPS = 300


def points_in(text):
    without_radii = re.sub(r"A\S+ 0 0 0", "", text)
    return [complex(float(x), -float(y)) for x, y in re.findall(PAIR, without_radii)]


def center_of(circle):
    return complex(float(circle.get("cx")), -float(circle.get("cy")))


def words_in(group):
    return {text.text: points_in(text.get("transform"))[0] for text in group.iter(SVG + "text")}


def name_corners(text):
    """Returns the corners of a mark's name, whose characters are each 0.6 of their size across."""
    assert text.get("text-anchor") == "middle" and text.get("transform").endswith("rotate(0)")
    size, line = float(text.get("font-size")), points_in(text.get("transform"))[0] - 1j * float(text.get("y"))
    return [line + size * complex(x * len(text.text), y) for x in (-0.301, 0.301) for y in (-0.24, 0.76)]


def inked(element):
    """Returns the points of every path, circle and mark's name in an element, where its groups have put them."""
    if element.tag == SVG + "text" and element.get("font-family") == "monospace":
        return name_corners(element)
    if element.tag == SVG + "circle":
        return [center_of(element) + float(element.get("r")) * way for way in (1, 1j, -1, -1j)]
    if element.tag == SVG + "path":
        return points_in(element.get("d"))
    shift = points_in(element.get("transform"))[0] if element.tag == SVG + "g" else 0
    return [shift + spot for child in element for spot in inked(child)]


def box_around(points):
    xs, ys = [spot.real for spot in points], [spot.imag for spot in points]
    return min(xs), max(xs), min(ys), max(ys)


def open_drawing(name, kind):
    """Returns a drawing's groups of one kind, having checked that it's whole and full size."""
    root = xml.parse(f"drawings/{name}.svg").getroot()
    left, top, width, height = root.get("viewBox").split()
    assert (root.get("width"), root.get("height")) == (width + "mm", height + "mm")
    groups = list(root.iter(SVG + "g"))
    assert all(re.fullmatch(rf"translate\({PAIR}\)", group.get("transform")) for group in groups)

    x0, x1, y0, y1 = box_around(inked(root))
    assert 0 < x0 - float(left) and x1 - float(left) < float(width), f"{name} runs off the page"
    assert 0 < -y1 - float(top) and -y0 - float(top) < float(height), f"{name} runs off the page"

    [ruler] = [group for group in groups if group.get("class") == "ruler"]
    (start, end), *ticks = [points_in(path.get("d")) for path in ruler.iter(SVG + "path")]
    assert end - start == 100 and [foot - start for foot, _ in ticks] == list(range(0, 101, 10))
    return [group for group in groups if group.get("class") == kind]


def cut_out(request, summary):
    """Returns each link's holes by letter and the points on its outline, under its letters."""
    groups = open_drawing("templates", "link")
    pieces = groups + open_drawing("templates", "spacer")
    for one, other in itertools.combinations([box_around(inked(piece)) for piece in pieces], 2):
        assert one[1] < other[0] or other[1] < one[0] or one[3] < other[2] or other[3] < one[2]

    links = {}
    for group in groups:
        circles, words = list(group.iter(SVG + "circle")), words_in(group)
        assert [2 * float(circle.get("r")) for circle in circles] == [request.get("hole_diameter", 4)] * 2
        holes = {
            letter: min(map(center_of, circles), key=lambda center: abs(center - words[letter]))
            for letter in "ABCD" if letter in words
        }
        first, second = holes.values()
        [label] = [word for word in words if re.fullmatch(r"[\d.]+ mm", word)]
        assert abs(abs(first - second) - float(label[:-3])) < 0.007, label
        assert abs(first - second) > request.get("min_hole_distance", 20) - 0.002, label

        # The captions and the printed summary have to agree with what's drawn.
        [title] = [word.removesuffix(": " + label) for word in words if word.endswith(": " + label)]
        assert sorted(title[-2:]) == list(holes) and re.search(rf"{title} +{label}", summary), title
        [layer] = [word[9:] for word in words if word.startswith("in layer ")]
        assert f"  {layer}  {title}\n" in summary, layer
        if "plate" in title:
            for letter, hole in holes.items():
                [place] = [word[5:] for word in words if word.startswith(f"{letter} at ")]
                assert abs(complex(*map(float, place[1:-1].split(","))) - hole) < 0.008, place
                assert f"{letter}  on the {title.split()[0].lower()} at {place}" in summary, place

        links["".join(holes)] = holes, points_in(group.find(SVG + "path").get("d"))
    assert len(groups) == 4 and sorted(links) == ["AB", "AD", "BC", "CD"], sorted(links)
    return links


def check_labels(name, pivots):
    """Checks that each of these labels follows the hole that it names, and is close to it."""
    [picture] = open_drawing(name, "picture")
    drawn = list(picture.iter())
    labeled = {
        text.text: (center_of(circle), float(circle.get("r")), points_in(text.get("transform"))[0])
        for circle, text in zip(drawn, drawn[1:]) if circle.tag == SVG + "circle"
    }
    assert sorted(labeled) == sorted(pivots), sorted(labeled)
    for label, (center, radius, spot) in labeled.items():
        assert abs(center - pivots[label]) < 0.005 and abs(spot - center) < radius + 4, label


def allows(plate, spot):
    def has(region):
        if region["shape"] == "circle":
            return abs(spot - complex(*region["center"])) <= region["radius"] + 0.001
        (left, right), (low, high) = region["x"], region["y"]
        return left - 0.001 <= spot.real <= right + 0.001 and low - 0.001 <= spot.imag <= high + 0.001
    return any(map(has, plate["regions"]))


def is_inside(loops, spot):
    crossings = 0
    for loop in loops:
        for p, q in zip(loop, loop[1:] + loop[:1]):
            if (p.imag > spot.imag) != (q.imag > spot.imag):
                crossings += (p + (q - p) * (spot.imag - p.imag) / (q.imag - p.imag)).real > spot.real
    return crossings % 2 == 1


def check_overshoot(request, summary, angles):
    """Checks how far the shin turned past the poses, given its angle at the start and at every step."""
    at_poses = angles[::STEPS + 1]
    overshoot = max(min(at_poses) - min(angles), max(angles) - max(at_poses))
    assert overshoot < request.get("max_overshoot", 1) + 0.05, overshoot
    warning = re.search(r"The shin turns up to ([\d.]+)° past the poses", summary)
    admitted = float(warning[1]) if warning else 0.1
    assert admitted - 0.15 < overshoot < admitted + 0.05, overshoot


def past_outline(outline, margin, spot):
    """Returns how far a spot is outside a link, given the ends of its outline's straight sides."""
    sides = list(zip(outline[0::2], outline[1::2]))
    corners = [start + 1j * margin * (end - start) / abs(end - start) for start, end in sides]
    edges = [((spot - p) / (q - p), abs(q - p)) for p, q in zip(corners, corners[1:] + corners[:1])]
    if len(edges) > 2 and all(seen.imag >= 0 for seen, _ in edges):
        return -margin
    return min(abs(seen - min(max(seen.real, 0), 1)) * size for seen, size in edges) - margin


def turned_steps(length, poses, least_count=1):
    """Turns bar AB through the steps that the summary is about, or more, given the pivots at each pose."""
    a, b, c, d = (poses[0][letter] for letter in "ABCD")
    side = math.copysign(1, ((c - b) / (d - b)).imag)
    steps = [poses[0]]
    for start, end in zip(poses, poses[1:]):
        turn = cmath.phase((end["B"] - a) / (start["B"] - a))
        count = max(least_count, 1 + int(abs(math.degrees(turn)) / 0.9999))
        for step in range(1, count + 1):
            b = a + (start["B"] - a) * cmath.rect(1, turn * step / count)
            opening = math.acos((length["BC"] ** 2 + abs(d - b) ** 2 - length["CD"] ** 2)
                                / (2 * length["BC"] * abs(d - b)))
            c = b + cmath.rect(length["BC"], cmath.phase(d - b) + side * opening)
            steps.append({"A": a, "B": b, "C": c, "D": d})
    return steps


def least_over(measure, length, steps):
    """Returns the least that a measure gets, looking more and more closely around its lowest step."""
    for _ in range(3):
        lowest = min(range(len(steps)), key=lambda i: measure(steps[i]))
        steps = turned_steps(length, steps[max(lowest - 1, 0):lowest + 2], 20)
    return min(map(measure, steps))


def check_stack(request, summary, links, length, steps):
    """Stacks the links as it's told, and measures each spacer's gap all through the motion."""
    titles = re.findall(r"^  [1-4]  (\w+).* (\w\w)$", summary, re.M)
    kinds, order = [kind.lower() for kind, _ in titles], ["".join(sorted(name)) for _, name in titles]
    assert sorted(order) == sorted(links) and kinds == request.get("layers", kinds)

    needed = [(pin, layer) for layer in (2, 3) for pin in "ABCD"
              if pin in "".join(order[:layer - 1]) and pin in "".join(order[layer:])]
    printed = re.findall(r"on pin (\w) in layer (\d), ([\d.]+) mm clear", summary)
    assert [(pin, int(layer)) for pin, layer, _ in printed] == needed

    width, hole = request.get("link_width", 16), request.get("hole_diameter", 4)
    diameter = request.get("spacer_diameter", (width + hole) / 2)
    rings = open_drawing("templates", "spacer")
    for (pin, layer), (_, _, clear), ring in zip(needed, printed, rings, strict=True):
        assert list(words_in(ring)) == [f"Spacer on pin {pin} in layer {layer}"]
        circles = [(center_of(circle), 2 * float(circle.get("r"))) for circle in ring.iter(SVG + "circle")]
        assert circles == [(0, diameter), (0, hole)]

        (first, second), (holes, outline) = order[layer - 1], links[order[layer - 1]]

        def gap_at(at):
            turn = (holes[second] - holes[first]) / (at[second] - at[first])
            spot = holes[first] + (at[pin] - at[first]) * turn
            gaps = [abs(at[pin] - at[other]) - diameter for other, its in needed if its == layer and other != pin]
            return min(gaps + [past_outline(outline, width / 2, spot) - diameter / 2])

        # The drawing is only exact to a micrometer, which a nearly flat joint magnifies.
        gap = least_over(gap_at, length, steps)
        assert -0.01 < gap - float(clear) < 0.02, (pin, layer, gap)


def check_marks(request, summary, links):
    """Finds each mark on its plate, and measures it from the holes with a ruler."""
    _, heading, rest = summary.partition("Marks\n")
    lines, margin = rest.splitlines(), request.get("link_width", 16) / 2
    count = sum(len(request[plate].get("marks", [])) for plate in ("thigh", "shin"))
    assert len(lines) == count == len(open_drawing("templates", "mark")) and bool(heading) == (count > 0)
    assert open_drawing("poses", "mark") == open_drawing("sweep", "mark") == []

    for plate, letters in [("thigh", "AD"), ("shin", "BC")]:
        [link] = [link for link in open_drawing("templates", "link") if set(letters) <= set(words_in(link))]
        holes, outline = links[letters]
        drawn = link.findall(SVG + "g[@class='mark']")
        for mark, group in zip(request[plate].get("marks", []), drawn, strict=True):
            (cross, name), spot = group, complex(*mark["at"])
            left, right, low, high = points_in(cross.get("d"))
            assert group.get("transform") == "translate(0,0)" and name.text == mark["name"]
            assert abs((left + right) / 2 - spot) < 0.002 and abs((low + high) / 2 - spot) < 0.002
            assert past_outline(outline, margin, spot) < -margin + 0.01, mark

            ruler = " and ".join(rf"([\d.]+) mm from {letter}" for letter in letters)
            printed = re.fullmatch(f"  {name.text} on the {plate}, {ruler}", lines.pop(0))
            for letter, length in zip(letters, printed.groups()):
                assert abs(abs((left + right) / 2 - holes[letter]) - float(length)) < 0.007, mark

            assert min(abs(corner - spot) for corner in name_corners(name)) < 7, mark
            if margin >= 8:
                assert all(past_outline(outline, margin, corner) < 0 for corner in name_corners(name)), mark


def check_drawings(request, summary):
    links = cut_out(request, summary)
    check_marks(request, summary, links)
    length = {name: abs(holes[name[0]] - holes[name[1]]) for name, (holes, _) in links.items()}
    thigh, shin = links["AD"][0], links["BC"][0]
    assert all(allows(request["thigh"], hole) for hole in thigh.values())
    assert all(allows(request["shin"], hole) for hole in shin.values())
    [sweep] = open_drawing("sweep", "sweep")
    loops = [points_in(loop) for loop in sweep[0].get("d").split("Z")[:-1]]

    def wanted(pose, letter):
        return complex(pose["x"], pose["y"]) + shin[letter] * cmath.rect(1, math.radians(pose["angle"]))

    a, d = thigh["A"], thigh["D"]
    assert a.real <= d.real
    moving = {f"{letter}{i + 1}": wanted(pose, letter) for i, pose in enumerate(request["poses"]) for letter in "BC"}
    check_labels("poses", {**thigh, **moving})
    check_labels("sweep", thigh)
    at_poses = [{**thigh, "B": wanted(pose, "B"), "C": wanted(pose, "C")} for pose in request["poses"]]
    assert f"Over {len(turned_steps(length, at_poses))} checked steps" in summary
    check_stack(request, summary, links, length, turned_steps(length, at_poses, STEPS))

    b, c = (wanted(request["poses"][0], letter) for letter in "BC")
    turns, shin_line, shin_angles = [], c - b, [0]
    for pose in request["poses"][1:]:
        turns.append(cmath.phase((wanted(pose, "C") - d) / (c - d)))
        for step in range(STEPS + 1):
            c = d + (c - d) / abs(c - d) * cmath.rect(length["CD"], turns[-1] / STEPS if step else 0)
            opening = math.acos((length["AB"] ** 2 + abs(c - a) ** 2 - length["BC"] ** 2)
                                / (2 * length["AB"] * abs(c - a)))
            closings = [a + cmath.rect(length["AB"], cmath.phase(c - a) + s * opening) for s in (1, -1)]
            b = min(closings, key=lambda closing: abs(closing - b))
            shin_angles.append(shin_angles[-1] + math.degrees(cmath.phase((c - b) / shin_line)))
            shin_line = c - b

            for back, joint, on in [(d, a, b), (a, b, c), (b, c, d), (c, d, a)]:
                angle = abs(math.degrees(cmath.phase((back - joint) / (on - joint))))
                assert min(angle, 180 - angle) > request["min_joint_angle"] - 0.05, angle

            if step % 60 == 0:
                pivots = {"A": a, "B": b, "C": c, "D": d}
                for first, second in ["AB", "BC", "CD"]:
                    holes, outline = links[first + second]
                    turn = (pivots[second] - pivots[first]) / (holes[second] - holes[first])
                    for spot in outline:
                        assert is_inside(loops, pivots[first] + (spot - holes[first]) * turn)
        assert abs(b - wanted(pose, "B")) < 0.05 and abs(c - wanted(pose, "C")) < 0.05, pose
    assert turns[0] * turns[1] > 0, "it has to turn back to reach the third pose"
    check_overshoot(request, summary, shin_angles)


def is_designed(request, grid):
    Path("request.json").write_text(json.dumps(request))
    command = [os.environ["PROGRAM"], "request.json", "--out", "drawings", "--grid", str(grid)]
    run = subprocess.run(command, capture_output=True, text=True, timeout=120)
    print(json.dumps(request), run.stdout, run.stderr, sep="\n")
    if run.returncode == 1 and run.stderr.startswith("fourbar: no linkage"):
        return False
    assert run.returncode == 0
    check_drawings(request, run.stdout)
    return True


def random_request(rng, scale):
    def number(limit):
        return rng.uniform(-limit, limit) * scale

    def plate():
        regions = [
            {"shape": "box", "x": [-90 * scale, 0], "y": [-90 * scale, 90 * scale]},
            {"shape": "circle", "center": [40 * scale, number(40)], "radius": 50 * scale},
        ]
        return {"regions": regions, "covers": [[number(99), number(99)] for _ in range(rng.randrange(4))]}

    turn, heading = rng.uniform(-50, 50), rng.uniform(-180, 180)
    poses = [{"x": number(30), "y": number(30), "angle": heading + i * turn} for i in range(3)]
    return {"poses": poses, "thigh": plate(), "shin": plate(), "min_joint_angle": rng.choice([5, 15])}


def with_marks(request, rng, count, reach):
    def mark():
        name = "".join(rng.choices("WMgjl0123abcd", k=rng.randint(1, 6)))
        return {"name": name, "at": [rng.uniform(-reach, reach), rng.uniform(-reach, reach)]}

    plates = {plate: {**request[plate], "marks": [mark() for _ in range(count)]} for plate in ("thigh", "shin")}
    return {**request, **plates}


knee = json.loads((Path(__file__).parent / "../examples/knee.json").read_text())
assert is_designed(knee, 40)
assert is_designed({**knee, "poses": knee["poses"][::-1], "link_width": 5}, 80)

# This has one linkage, which can't be stacked with the usual spacers.
broad = {**knee, "link_width": 30, "hole_diameter": 6.5, "min_hole_distance": 36}
assert not is_designed(broad, 20)
assert is_designed({**broad, "spacer_diameter": 9}, 20)

# Any order can be asked for, even with the widest spacers.
for layers in sorted(set(itertools.permutations(["thigh", "shin", "bar", "bar"]))):
    assert is_designed({**knee, "layers": list(layers), "link_width": 8, "spacer_diameter": 8}, 12)

# These poses only have linkages that first turn the shin backward.
wide = {"regions": [{"shape": "box", "x": [-80, 80], "y": [-80, 80]}]}
poses = [{"x": x, "y": y, "angle": angle} for x, y, angle in [(0, -60, 0), (-32, -35, -7), (-37, -35, -31)]]
backward = {"poses": poses, "thigh": wide, "shin": wide, "min_joint_angle": 10}
assert not is_designed(backward, 40)
assert is_designed({**backward, "max_overshoot": 7.6}, 40)

# Bar AB is long and hardly turns, so the shin swings far between two checked steps.
poses = [{"x": x, "y": y, "angle": angle} for x, y, angle in [(0, 0, 0), (-1.2, -3.1, -30), (3, 0.2, -60)]]
thigh = {"regions": [{"shape": "box", "x": [-250, 250], "y": [-250, 250]}]}
shin = {"regions": [{"shape": "box", "x": [-30, 30], "y": [-30, 30]}], "covers": [[0, -300]]}
long = {"poses": poses, "thigh": thigh, "shin": shin, "min_joint_angle": 5}
assert is_designed(long, 40)
assert is_designed({**long, "layers": ["thigh", "bar", "shin", "bar"]}, 40)

# At the larger scale, the coordinates come near their limit.
rng = random.Random(1)
for scale, count in [(1, 16), (10_000, 6)]:
    designed = sum(is_designed(random_request(rng, scale), 14) for _ in range(count))
    assert designed >= count // 3, f"only {designed} of {count} requests had a linkage"

# Marks widen the plates. On the narrowest, their names may run over the edge.
for scale, width in [(1, 16), (1, 4.5), (10_000, 16)]:
    requests = [with_marks(random_request(rng, scale), rng, 3, 99 * scale) for _ in range(6)]
    designed = sum(is_designed({**request, "link_width": width}, 14) for request in requests)
    assert designed >= 2, f"only {designed} of 6 requests with marks had a linkage"

# Nothing limits how many marks there are.
assert is_designed(with_marks(knee, rng, 2000, 9), 8)
