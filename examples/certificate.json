{
  "printer": {"dpi": 2400, "min_line": 0.05},
  "page": {"width": 297, "height": 210},
  "border": {"margin": 8, "width": 20},
  "rosettes": [
    {"x": 148.5, "y": 116, "radius": 58},
    {"x": 28, "y": 28, "radius": 22},
    {"x": 269, "y": 28, "radius": 22},
    {"x": 28, "y": 182, "radius": 22},
    {"x": 269, "y": 182, "radius": 22}
  ],
  "emblem": {"x": 108.5, "y": 79, "width": 80, "height": 80},
  "text": [
    {"x": 68.5, "y": 35, "width": 160, "height": 18},
    {"x": 123.5, "y": 188, "width": 50, "height": 8}
  ]
}
