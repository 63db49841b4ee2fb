{
  "screen": {"width": 720, "height": 480, "blank_lines": 45},
  "consoles": [
    {"name": "c1", "x": 0, "y": 0, "clock_error_ppm": 42, "pixels_per_line": 2400, "max_stretch": 2},
    {"name": "c2", "x": 720, "y": 0, "clock_error_ppm": -87, "pixels_per_line": 2400, "max_stretch": 2},
    {"name": "c3", "x": 1440, "y": 0, "clock_error_ppm": 130, "pixels_per_line": 2400, "max_stretch": 2},
    {"name": "c4", "x": 2160, "y": 0, "clock_error_ppm": -15, "pixels_per_line": 2400, "max_stretch": 2},
    {"name": "c5", "x": 2880, "y": 0, "clock_error_ppm": -210, "pixels_per_line": 2400, "max_stretch": 2},
    {"name": "c6", "x": 3600, "y": 0, "clock_error_ppm": 66, "pixels_per_line": 2400, "max_stretch": 2},
    {"name": "c7", "x": 4320, "y": 0, "clock_error_ppm": 305, "pixels_per_line": 2400, "max_stretch": 2},
    {"name": "c8", "x": 5040, "y": 0, "clock_error_ppm": -48, "pixels_per_line": 2400, "max_stretch": 2},
    {"name": "c9", "x": 5760, "y": 0, "clock_error_ppm": 19, "pixels_per_line": 2400, "max_stretch": 2},
    {"name": "c10", "x": 6480, "y": 0, "clock_error_ppm": -133, "pixels_per_line": 2400, "max_stretch": 2},
    {"name": "c11", "x": 7200, "y": 0, "clock_error_ppm": 240, "pixels_per_line": 2400, "max_stretch": 2},
    {"name": "c12", "x": 7920, "y": 0, "clock_error_ppm": -60, "pixels_per_line": 1150, "max_stretch": 2}
  ],
  "shapes": [
    {"form": "rectangle", "color": "#3a2468", "x": 0, "y": 300, "width": 8640, "height": 180},
    {"form": "ellipse", "color": "#ff8800", "x": 0, "y": 0, "width": 150, "height": 120, "speed_x": 62},
    {"form": "diamond", "color": "#ff8800", "x": 700, "y": 10, "width": 170, "height": 125, "speed_x": -13},
    {"form": "triangle", "color": "#ff8800", "x": 1400, "y": 20, "width": 190, "height": 130, "speed_x": 38},
    {"form": "ellipse", "color": "#ff8800", "x": 2100, "y": 30, "width": 210, "height": 135, "speed_x": -72},
    {"form": "diamond", "color": "#ff8800", "x": 2800, "y": 40, "width": 230, "height": 140, "speed_x": 66},
    {"form": "triangle", "color": "#ff8800", "x": 3500, "y": 50, "width": 250, "height": 145, "speed_x": -9},
    {"form": "ellipse", "color": "#ff8800", "x": 4200, "y": 60, "width": 270, "height": 150, "speed_x": 42},
    {"form": "diamond", "color": "#ff8800", "x": 4900, "y": 70, "width": 290, "height": 155, "speed_x": -68},
    {"form": "triangle", "color": "#ff8800", "x": 5600, "y": 80, "width": 310, "height": 160, "speed_x": 70},
    {"form": "ellipse", "color": "#ff8800", "x": 6300, "y": 90, "width": 330, "height": 165, "speed_x": -5},
    {"form": "diamond", "color": "#ff8800", "x": 7000, "y": 100, "width": 350, "height": 170, "speed_x": 46},
    {"form": "diamond", "color": "#7dfad8", "x": 520, "y": 60, "width": 90, "height": 120, "speed_x": -175, "speed_y": 38, "edge": "bounce"}
  ]
}
