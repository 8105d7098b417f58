{
  "poses": [
    {"x": 0, "y": -60, "angle": 0},
    {"x": -46, "y": -31.5, "angle": -50},
    {"x": -52, "y": 9.5, "angle": -100}
  ],
  "thigh": {
    "regions": [{"shape": "circle", "center": [0, 15], "radius": 40}],
    "covers": [[-12, 110], [12, 110]]
  },
  "shin": {
    "regions": [{"shape": "box", "x": [-40, 40], "y": [10, 70]}],
    "covers": [[-10, -50], [10, -50]]
  },
  "min_hole_distance": 30,
  "min_joint_angle": 20
}
