{
  "screen": {"width": 160, "height": 120, "blank_lines": 30},
  "pulse_hz": 50,
  "patience": 3,
  "background": "#1b1646",
  "consoles": [
    {"name": "A1", "x": 0, "y": 0, "clock_error_ppm": 42, "pixels_per_line": 640, "max_stretch": 2, "head_start_lines": 0},
    {"name": "A2", "x": 164, "y": 0, "clock_error_ppm": -87, "pixels_per_line": 255, "max_stretch": 2, "head_start_lines": 12},
    {"name": "A3", "x": 328, "y": 0, "clock_error_ppm": 130, "pixels_per_line": 700, "max_stretch": 1, "head_start_lines": -9},
    {"name": "A4", "x": 492, "y": 0, "clock_error_ppm": -15, "pixels_per_line": 580, "max_stretch": 3, "head_start_lines": 31},
    {"name": "B1", "x": 0, "y": 124, "clock_error_ppm": -210, "pixels_per_line": 620, "max_stretch": 2, "head_start_lines": -22},
    {"name": "B2", "x": 164, "y": 124, "clock_error_ppm": 66, "pixels_per_line": 680, "max_stretch": 1, "head_start_lines": 5},
    {"name": "B3", "x": 328, "y": 124, "clock_error_ppm": 305, "pixels_per_line": 760, "max_stretch": 3, "head_start_lines": 60},
    {"name": "B4", "x": 492, "y": 124, "clock_error_ppm": -48, "pixels_per_line": 600, "max_stretch": 2, "head_start_lines": -41},
    {"name": "C1", "x": 0, "y": 248, "clock_error_ppm": 19, "pixels_per_line": 760, "max_stretch": 2, "head_start_lines": 17},
    {"name": "C2", "x": 164, "y": 248, "clock_error_ppm": -133, "pixels_per_line": 800, "max_stretch": 1, "head_start_lines": -3},
    {"name": "C3", "x": 328, "y": 248, "clock_error_ppm": 240, "pixels_per_line": 720, "max_stretch": 3, "head_start_lines": -55},
    {"name": "C4", "x": 492, "y": 248, "clock_error_ppm": -4200, "pixels_per_line": 780, "max_stretch": 2, "head_start_lines": 8}
  ],
  "shapes": [
    {"form": "rectangle", "color": "#3a2468", "x": 0, "y": 56, "width": 652, "height": 50},
    {"form": "rectangle", "color": "#692f7a", "x": 0, "y": 106, "width": 652, "height": 44},
    {"form": "rectangle", "color": "#a53f7c", "x": 0, "y": 150, "width": 652, "height": 38},
    {"form": "rectangle", "color": "#dd5a70", "x": 0, "y": 188, "width": 652, "height": 34},
    {"form": "rectangle", "color": "#f78a62", "x": 0, "y": 222, "width": 652, "height": 70},
    {"form": "diamond", "color": "#fff3d0", "x": 40, "y": 22, "width": 7, "height": 7, "speed_x": -3},
    {"form": "diamond", "color": "#fff3d0", "x": 190, "y": 40, "width": 5, "height": 5, "speed_x": -3},
    {"form": "diamond", "color": "#fff3d0", "x": 300, "y": 14, "width": 7, "height": 7, "speed_x": -3},
    {"form": "diamond", "color": "#fff3d0", "x": 430, "y": 34, "width": 5, "height": 5, "speed_x": -3},
    {"form": "diamond", "color": "#fff3d0", "x": 590, "y": 18, "width": 9, "height": 9, "speed_x": -3},
    {"form": "diamond", "color": "#fff3d0", "x": 700, "y": 46, "width": 5, "height": 5, "speed_x": -3},
    {"form": "diamond", "color": "#fff3d0", "x": 810, "y": 26, "width": 7, "height": 7, "speed_x": -3},
    {"form": "ellipse", "color": "#ffb86b", "x": 250, "y": 136, "width": 152, "height": 152},
    {"form": "ellipse", "color": "#ffe08a", "x": 264, "y": 150, "width": 124, "height": 124},
    {"form": "ellipse", "color": "#f2a0a8", "x": 70, "y": 92, "width": 130, "height": 18, "speed_x": -14},
    {"form": "ellipse", "color": "#f2a0a8", "x": 104, "y": 81, "width": 62, "height": 24, "speed_x": -14},
    {"form": "ellipse", "color": "#f2a0a8", "x": 470, "y": 128, "width": 130, "height": 18, "speed_x": -14},
    {"form": "ellipse", "color": "#f2a0a8", "x": 504, "y": 117, "width": 62, "height": 24, "speed_x": -14},
    {"form": "triangle", "color": "#5a2c6e", "x": -110, "y": 180, "width": 240, "height": 112, "speed_x": -8},
    {"form": "triangle", "color": "#5a2c6e", "x": 60, "y": 216, "width": 200, "height": 76, "speed_x": -8},
    {"form": "triangle", "color": "#5a2c6e", "x": 400, "y": 168, "width": 240, "height": 124, "speed_x": -8},
    {"form": "triangle", "color": "#5a2c6e", "x": 545, "y": 210, "width": 180, "height": 82, "speed_x": -8},
    {"form": "triangle", "color": "#35205a", "x": -20, "y": 236, "width": 170, "height": 56, "speed_x": -22},
    {"form": "triangle", "color": "#35205a", "x": 190, "y": 256, "width": 130, "height": 36, "speed_x": -22},
    {"form": "triangle", "color": "#35205a", "x": 480, "y": 230, "width": 190, "height": 62, "speed_x": -22},
    {"form": "rectangle", "color": "#1c2f66", "x": 0, "y": 292, "width": 652, "height": 76},
    {"form": "ellipse", "color": "#ffb86b", "x": 266, "y": 297, "width": 120, "height": 5},
    {"form": "ellipse", "color": "#ffb86b", "x": 284, "y": 309, "width": 84, "height": 5},
    {"form": "ellipse", "color": "#ffb86b", "x": 302, "y": 321, "width": 48, "height": 5},
    {"form": "ellipse", "color": "#3f62a8", "x": 30, "y": 312, "width": 90, "height": 5, "speed_x": -34},
    {"form": "ellipse", "color": "#3f62a8", "x": 470, "y": 330, "width": 110, "height": 5, "speed_x": -46},
    {"form": "ellipse", "color": "#3f62a8", "x": 200, "y": 354, "width": 140, "height": 5, "speed_x": -60},
    {"form": "ellipse", "color": "#3f62a8", "x": 640, "y": 350, "width": 100, "height": 5, "speed_x": -60},
    {"form": "triangle", "color": "#fff3d0", "x": 62, "y": 268, "width": 44, "height": 62, "speed_x": 36},
    {"form": "triangle", "color": "#ffd0b0", "x": 98, "y": 290, "width": 26, "height": 40, "speed_x": 36},
    {"form": "ellipse", "color": "#0e1330", "x": 48, "y": 330, "width": 88, "height": 14, "speed_x": 36},
    {"form": "diamond", "color": "#35205a", "x": 40, "y": 96, "width": 52, "height": 76, "speed_x": 62},
    {"form": "ellipse", "color": "#2ec4b6", "x": 20, "y": 46, "width": 92, "height": 100, "speed_x": 62},
    {"form": "ellipse", "color": "#fff3d0", "x": 38, "y": 46, "width": 56, "height": 100, "speed_x": 62},
    {"form": "ellipse", "color": "#ff4f6d", "x": 54, "y": 46, "width": 24, "height": 100, "speed_x": 62},
    {"form": "rectangle", "color": "#7a4a2a", "x": 56, "y": 166, "width": 20, "height": 16, "speed_x": 62},
    {"form": "diamond", "color": "#7dfad8", "x": 520, "y": 60, "width": 30, "height": 44, "speed_x": -75, "speed_y": 38, "edge": "bounce"}
  ]
}
