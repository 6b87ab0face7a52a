[
  {"roll": "A", "area": {"along": 2500, "across": 600, "length": 30, "width": 30}},
  {"roll": "B", "area": {"along": 4000, "across": 200, "length": 120, "width": 15}}
]
