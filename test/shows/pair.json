{
  "screen": {"width": 4, "height": 2, "blank_lines": 8},
  "consoles": [
    {"name": "left", "x": 0, "y": 0, "clock_error_ppm": 1000, "pixels_per_line": 9},
    {"name": "right", "x": 4, "y": 0, "clock_error_ppm": -2000, "pixels_per_line": 5}
  ],
  "shapes": [
    {"form": "rectangle", "color": "#ff0000", "x": 1, "y": 0, "width": 3, "height": 1, "speed_x": 50}
  ]
}
