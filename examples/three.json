{
  "screen": {"width": 160, "height": 120, "blank_lines": 30},
  "consoles": [
    {"name": "left", "x": 0, "y": 0, "clock_error_ppm": 80, "pixels_per_line": 400, "head_start_lines": 40},
    {"name": "middle", "x": 160, "y": 0, "clock_error_ppm": -250, "pixels_per_line": 150},
    {"name": "right", "x": 320, "y": 0, "clock_error_ppm": 130, "pixels_per_line": 400, "max_stretch": 0}
  ],
  "shapes": [
    {"form": "ellipse", "color": "#ff8800", "x": 20, "y": 30, "width": 60, "height": 60, "speed_x": 100}
  ]
}
