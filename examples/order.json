{
  "rolls": [
    {"name": "A", "length": 14000, "width": 1400,
     "flaws": [{"along": 1200, "across": 0, "length": 40, "width": 90}]},
    {"name": "B", "length": 9000, "width": 910}
  ],
  "sails": [
    {"name": "main", "pairs": [["clew-port", "clew-starboard"]], "panels": [
      {"name": "foot", "length": 3100, "width": 880, "thread": "length"},
      {"name": "middle", "length": 2400, "width": 880, "thread": "length"},
      {"name": "head", "length": 1300, "width": 860, "thread": "length"},
      {"name": "luff-tape", "length": 3000, "width": 150, "thread": "length"},
      {"name": "clew-port", "length": 450, "width": 600, "thread": "width"},
      {"name": "clew-starboard", "length": 450, "width": 600, "thread": "width"}]},
    {"name": "jib", "pairs": [["leech-port", "leech-starboard"]], "panels": [
      {"name": "foot", "length": 2200, "width": 1300, "thread": "length"},
      {"name": "head", "length": 1500, "width": 700, "thread": "length"},
      {"name": "leech-port", "length": 2000, "width": 300, "thread": "length"},
      {"name": "leech-starboard", "length": 2000, "width": 300, "thread": "length"}]}
  ]
}
