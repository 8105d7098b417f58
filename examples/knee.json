{
  "poses": [
    {"x": 0, "y": -60, "angle": 0},
    {"x": -50, "y": -42, "angle": -45},
    {"x": -72, "y": 4, "angle": -90}
  ],
  "thigh": {
    "regions": [{"shape": "box", "x": [-40, 40], "y": [-10, 50]}],
    "covers": [[-12, 110], [12, 110]]
  },
  "shin": {
    "regions": [{"shape": "circle", "center": [0, 35], "radius": 40}],
    "covers": [[-10, -60], [10, -60]]
  },
  "min_joint_angle": 20
}
