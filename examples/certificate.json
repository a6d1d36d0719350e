{
  "printer": {"dpi": 2400, "min_line": 0.05},
  "page": {"width": 297, "height": 210},
  "border": {"margin": 8, "width": 20},
  "rosettes": [
    {"x": 148.5, "y": 110, "radius": 52}
  ],
  "text": [
    {"x": 68.5, "y": 36, "width": 160, "height": 18},
    {"x": 113.5, "y": 148, "width": 70, "height": 9},
    {"x": 123.5, "y": 188, "width": 50, "height": 8}
  ]
}
