{
  "screen": {"width": 32767, "height": 32767, "blank_lines": 32767},
  "pulse_hz": 1000,
  "patience": 1073741824,
  "consoles": [
    {"name": "fast", "x": 0, "y": 0, "clock_error_ppm": 100000, "pixels_per_line": 4294967296, "max_stretch": 32766},
    {"name": "slow", "x": 32767, "y": 32767, "clock_error_ppm": -100000, "pixels_per_line": 65536, "max_stretch": 32766}
  ],
  "shapes": [
    {"form": "ellipse", "color": "#ff0000", "x": 0, "y": 0, "width": 32767, "height": 32767, "speed_x": 32767, "speed_y": 32767, "edge": "bounce"},
    {"form": "triangle", "color": "#00ff00", "x": -65534, "y": 65534, "width": 32767, "height": 32767, "speed_x": -32767, "speed_y": 32767}
  ]
}
