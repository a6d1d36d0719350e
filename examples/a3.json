{
  "printer": {"dpi": 4800, "min_line": 0.02},
  "page": {"width": 420, "height": 297},
  "lines": {"pitch": 0.3, "hairline": 0.03, "swell": 0.12, "gap": 0.03},
  "border": {"margin": 10, "width": 30},
  "rosettes": [
    {"x": 210, "y": 148.5, "radius": 100},
    {"x": 40, "y": 40, "radius": 30},
    {"x": 380, "y": 40, "radius": 30},
    {"x": 40, "y": 257, "radius": 30},
    {"x": 380, "y": 257, "radius": 30}
  ],
  "emblem": {"x": 140, "y": 78.5, "width": 140, "height": 140},
  "text": [
    {"x": 110, "y": 44, "width": 200, "height": 18},
    {"x": 130, "y": 228, "width": 160, "height": 12},
    {"x": 50, "y": 120, "width": 70, "height": 20},
    {"x": 300, "y": 120, "width": 70, "height": 20},
    {"x": 180, "y": 266, "width": 60, "height": 10},
    {"x": 315, "y": 200, "width": 50, "height": 15}
  ]
}
