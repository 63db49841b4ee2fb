{
  "screen": {"width": 320, "height": 240, "blank_lines": 22},
  "pulse_hz": 60,
  "patience": 1,
  "consoles": [
    {"name": "A1", "x": 0, "y": 0, "clock_error_ppm": 185, "pixels_per_line": 1779, "max_stretch": 3, "head_start_lines": 0},
    {"name": "A2", "x": 328, "y": 0, "clock_error_ppm": -330, "pixels_per_line": 2452, "max_stretch": 2, "head_start_lines": 0},
    {"name": "A3", "x": 656, "y": 0, "clock_error_ppm": -179, "pixels_per_line": 2467, "max_stretch": 1, "head_start_lines": 0},
    {"name": "A4", "x": 984, "y": 0, "clock_error_ppm": -229, "pixels_per_line": 1989, "max_stretch": 2, "head_start_lines": 0},
    {"name": "B1", "x": 0, "y": 248, "clock_error_ppm": -122, "pixels_per_line": 1958, "max_stretch": 1, "head_start_lines": 0},
    {"name": "B2", "x": 328, "y": 248, "clock_error_ppm": -252, "pixels_per_line": 2041, "max_stretch": 2, "head_start_lines": 0},
    {"name": "B3", "x": 656, "y": 248, "clock_error_ppm": -254, "pixels_per_line": 2155, "max_stretch": 1, "head_start_lines": 0},
    {"name": "B4", "x": 984, "y": 248, "clock_error_ppm": -151, "pixels_per_line": 2396, "max_stretch": 2, "head_start_lines": 0},
    {"name": "C1", "x": 0, "y": 496, "clock_error_ppm": -99, "pixels_per_line": 2273, "max_stretch": 2, "head_start_lines": 0},
    {"name": "C2", "x": 328, "y": 496, "clock_error_ppm": 296, "pixels_per_line": 885, "max_stretch": 3, "head_start_lines": 0},
    {"name": "C3", "x": 656, "y": 496, "clock_error_ppm": -128, "pixels_per_line": 442, "max_stretch": 1, "head_start_lines": 0},
    {"name": "C4", "x": 984, "y": 496, "clock_error_ppm": 222, "pixels_per_line": 1893, "max_stretch": 1, "head_start_lines": 0}
  ],
  "shapes": [
    {"form": "rectangle", "color": "#58e0a0", "x": 0, "y": 147, "width": 1304, "height": 147},
    {"form": "rectangle", "color": "#5437d3", "x": 0, "y": 294, "width": 1304, "height": 147},
    {"form": "rectangle", "color": "#b52391", "x": 0, "y": 441, "width": 1304, "height": 147},
    {"form": "rectangle", "color": "#b5358d", "x": 0, "y": 588, "width": 1304, "height": 147},
    {"form": "triangle", "color": "#7ff31f", "x": 454, "y": 332, "width": 148, "height": 122, "speed_x": 93, "speed_y": 56},
    {"form": "diamond", "color": "#ff026e", "x": 1032, "y": 575, "width": 128, "height": 85, "speed_x": 46},
    {"form": "diamond", "color": "#fae31a", "x": 154, "y": 349, "width": 59, "height": 131, "speed_x": 112},
    {"form": "rectangle", "color": "#ba6019", "x": 1211, "y": 232, "width": 33, "height": 21, "speed_x": 114, "speed_y": 6, "edge": "bounce"},
    {"form": "ellipse", "color": "#b8dc86", "x": 866, "y": 32, "width": 74, "height": 68, "speed_x": -28, "speed_y": 26, "edge": "bounce"},
    {"form": "rectangle", "color": "#2b7457", "x": 43, "y": 382, "width": 35, "height": 23, "speed_x": 88},
    {"form": "triangle", "color": "#b9492b", "x": 88, "y": 253, "width": 139, "height": 6, "speed_x": -111, "speed_y": 60},
    {"form": "diamond", "color": "#b82978", "x": 63, "y": 315, "width": 34, "height": 79, "speed_x": 76, "edge": "bounce"},
    {"form": "ellipse", "color": "#45fd33", "x": 461, "y": 95, "width": 73, "height": 108, "speed_x": -40, "edge": "bounce"},
    {"form": "triangle", "color": "#b82978", "x": 1054, "y": 335, "width": 38, "height": 138, "speed_x": -33, "speed_y": 17},
    {"form": "ellipse", "color": "#7ff31f", "x": 116, "y": 259, "width": 173, "height": 10, "speed_x": -79, "speed_y": -2},
    {"form": "ellipse", "color": "#8956d9", "x": 910, "y": 75, "width": 136, "height": 14, "speed_x": 31, "speed_y": 41},
    {"form": "diamond", "color": "#fae31a", "x": 866, "y": 285, "width": 187, "height": 98, "speed_x": -119, "speed_y": -11},
    {"form": "rectangle", "color": "#1264ac", "x": 208, "y": 102, "width": 34, "height": 137, "speed_x": 72, "speed_y": -33, "edge": "bounce"},
    {"form": "triangle", "color": "#a30ddc", "x": 1096, "y": 389, "width": 177, "height": 124, "speed_x": 112, "edge": "bounce"},
    {"form": "rectangle", "color": "#b9492b", "x": 104, "y": 428, "width": 117, "height": 114},
    {"form": "rectangle", "color": "#7ff31f", "x": 982, "y": 374, "width": 154, "height": 52, "speed_x": 115, "speed_y": -14, "edge": "bounce"},
    {"form": "rectangle", "color": "#fae31a", "x": 844, "y": 103, "width": 101, "height": 84, "speed_x": -70},
    {"form": "rectangle", "color": "#0c3720", "x": 995, "y": 474, "width": 10, "height": 121, "speed_x": 30, "edge": "bounce"},
    {"form": "diamond", "color": "#b5358d", "x": 156, "y": 224, "width": 12, "height": 101, "speed_x": -71, "speed_y": -13},
    {"form": "diamond", "color": "#76118d", "x": 249, "y": 260, "width": 124, "height": 41, "speed_x": -100, "edge": "bounce"},
    {"form": "rectangle", "color": "#2ee433", "x": 963, "y": 44, "width": 106, "height": 60, "speed_x": 7, "speed_y": -2, "edge": "bounce"},
    {"form": "triangle", "color": "#e42a9c", "x": 978, "y": 429, "width": 101, "height": 74},
    {"form": "triangle", "color": "#8956d9", "x": 320, "y": 500, "width": 180, "height": 81, "speed_x": 20, "speed_y": 26},
    {"form": "rectangle", "color": "#5437d3", "x": 360, "y": 558, "width": 27, "height": 30, "speed_x": -14},
    {"form": "ellipse", "color": "#ee0691", "x": 799, "y": 237, "width": 180, "height": 15, "speed_x": 106},
    {"form": "rectangle", "color": "#51178f", "x": 1107, "y": 433, "width": 140, "height": 79, "speed_x": 12, "speed_y": 5, "edge": "bounce"},
    {"form": "ellipse", "color": "#76118d", "x": 734, "y": 587, "width": 46, "height": 124, "speed_x": -1, "speed_y": -57},
    {"form": "triangle", "color": "#5d1a97", "x": 109, "y": 494, "width": 104, "height": 52, "speed_x": -56},
    {"form": "diamond", "color": "#ba7fb3", "x": 677, "y": 83, "width": 186, "height": 126, "speed_x": 98},
    {"form": "triangle", "color": "#ccbae8", "x": 23, "y": 320, "width": 54, "height": 109, "speed_x": 62},
    {"form": "rectangle", "color": "#76118d", "x": 443, "y": 582, "width": 51, "height": 30, "speed_x": 111, "speed_y": -48},
    {"form": "diamond", "color": "#e8ccf7", "x": 392, "y": 501, "width": 148, "height": 57, "speed_x": -85, "speed_y": 26},
    {"form": "ellipse", "color": "#58e0a0", "x": 419, "y": 74, "width": 70, "height": 137, "speed_x": 111, "speed_y": 47},
    {"form": "diamond", "color": "#58e0a0", "x": 546, "y": 514, "width": 22, "height": 130, "speed_x": -100, "edge": "bounce"},
    {"form": "ellipse", "color": "#b8dc86", "x": 332, "y": 511, "width": 109, "height": 71, "speed_x": -2, "edge": "bounce"},
    {"form": "rectangle", "color": "#5ad8f2", "x": 69, "y": 550, "width": 78, "height": 125},
    {"form": "ellipse", "color": "#fae31a", "x": 631, "y": 510, "width": 150, "height": 119, "speed_x": 3},
    {"form": "diamond", "color": "#c29150", "x": 622, "y": 341, "width": 83, "height": 25, "speed_x": 83, "speed_y": 22},
    {"form": "ellipse", "color": "#76118d", "x": 1221, "y": 543, "width": 29, "height": 136, "speed_x": -82},
    {"form": "ellipse", "color": "#58e0a0", "x": 1149, "y": 237, "width": 84, "height": 16, "speed_x": -105, "edge": "bounce"},
    {"form": "ellipse", "color": "#c29150", "x": 729, "y": 79, "width": 103, "height": 99, "speed_x": -28, "speed_y": -4},
    {"form": "triangle", "color": "#ccbae8", "x": 442, "y": 279, "width": 124, "height": 40, "speed_x": -95},
    {"form": "ellipse", "color": "#5437d3", "x": 287, "y": 138, "width": 179, "height": 101, "speed_x": 86, "speed_y": -12},
    {"form": "diamond", "color": "#e8ccf7", "x": 818, "y": 647, "width": 93, "height": 77, "speed_x": 63, "speed_y": 19},
    {"form": "diamond", "color": "#76118d", "x": 991, "y": 178, "width": 24, "height": 100, "speed_x": 110, "speed_y": 1, "edge": "bounce"},
    {"form": "triangle", "color": "#124bc8", "x": 57, "y": 106, "width": 53, "height": 86, "speed_x": -29, "speed_y": 52},
    {"form": "rectangle", "color": "#d44fc1", "x": 656, "y": 242, "width": 172, "height": 117, "speed_x": 32, "speed_y": -24},
    {"form": "diamond", "color": "#be7eaf", "x": 1020, "y": 97, "width": 44, "height": 98},
    {"form": "diamond", "color": "#51178f", "x": 860, "y": 369, "width": 58, "height": 90, "speed_x": -33, "speed_y": 30, "edge": "bounce"},
    {"form": "diamond", "color": "#5ad8f2", "x": 126, "y": 147, "width": 162, "height": 17, "speed_x": -104, "speed_y": 39, "edge": "bounce"},
    {"form": "rectangle", "color": "#d8e389", "x": 808, "y": 233, "width": 88, "height": 139},
    {"form": "triangle", "color": "#5286cb", "x": 648, "y": 557, "width": 106, "height": 127, "speed_x": 32, "speed_y": 5},
    {"form": "triangle", "color": "#dc80bb", "x": 843, "y": 395, "width": 132, "height": 108, "speed_x": -109},
    {"form": "rectangle", "color": "#fae31a", "x": 1024, "y": 179, "width": 157, "height": 38, "speed_x": -42, "speed_y": 30, "edge": "bounce"},
    {"form": "ellipse", "color": "#c97d00", "x": 51, "y": 150, "width": 33, "height": 95, "speed_x": -97, "speed_y": 44},
    {"form": "ellipse", "color": "#569220", "x": 986, "y": 142, "width": 18, "height": 127, "speed_x": -85},
    {"form": "rectangle", "color": "#e42a9c", "x": 691, "y": 541, "width": 18, "height": 57},
    {"form": "triangle", "color": "#1cf44d", "x": 269, "y": 553, "width": 41, "height": 101, "speed_x": -93, "speed_y": 42, "edge": "bounce"},
    {"form": "diamond", "color": "#5286cb", "x": 806, "y": 537, "width": 61, "height": 103, "speed_x": 114},
    {"form": "ellipse", "color": "#78e52a", "x": 413, "y": 304, "width": 44, "height": 59, "speed_x": -84, "speed_y": -10, "edge": "bounce"},
    {"form": "rectangle", "color": "#45fd33", "x": 557, "y": 291, "width": 82, "height": 31, "speed_x": 5, "edge": "bounce"},
    {"form": "rectangle", "color": "#2ee433", "x": 413, "y": 217, "width": 185, "height": 41, "speed_x": 28, "speed_y": -43},
    {"form": "rectangle", "color": "#e8ccf7", "x": 459, "y": 147, "width": 73, "height": 127, "speed_x": -111},
    {"form": "rectangle", "color": "#fae31a", "x": 950, "y": 644, "width": 41, "height": 53, "speed_x": -67, "speed_y": -19},
    {"form": "rectangle", "color": "#0c3720", "x": 850, "y": 34, "width": 76, "height": 138, "speed_x": 48},
    {"form": "ellipse", "color": "#0c3720", "x": 682, "y": 267, "width": 75, "height": 10, "speed_x": -20, "speed_y": 35},
    {"form": "ellipse", "color": "#8ee67d", "x": 349, "y": 458, "width": 57, "height": 116},
    {"form": "triangle", "color": "#5286cb", "x": 521, "y": 629, "width": 94, "height": 104, "speed_x": 1, "speed_y": 36},
    {"form": "diamond", "color": "#569220", "x": 349, "y": 378, "width": 152, "height": 92, "speed_x": 100, "speed_y": 38},
    {"form": "diamond", "color": "#e3c3ed", "x": 1096, "y": 306, "width": 174, "height": 38, "speed_x": 81, "edge": "bounce"},
    {"form": "diamond", "color": "#d44fc1", "x": 524, "y": 680, "width": 86, "height": 20, "speed_x": -8, "speed_y": 0},
    {"form": "ellipse", "color": "#e3c3ed", "x": 308, "y": 166, "width": 10, "height": 78, "speed_x": -24},
    {"form": "rectangle", "color": "#b82978", "x": 980, "y": 243, "width": 120, "height": 77, "speed_x": -44},
    {"form": "diamond", "color": "#b9492b", "x": 802, "y": 536, "width": 64, "height": 57, "speed_x": 44, "speed_y": -53, "edge": "bounce"},
    {"form": "triangle", "color": "#5a7b0a", "x": 244, "y": 466, "width": 69, "height": 41, "speed_x": 1, "edge": "bounce"},
    {"form": "rectangle", "color": "#d44fc1", "x": 1074, "y": 92, "width": 67, "height": 63, "speed_x": 19, "edge": "bounce"},
    {"form": "triangle", "color": "#8956d9", "x": 1054, "y": 279, "width": 187, "height": 116, "speed_x": 10, "speed_y": 60},
    {"form": "triangle", "color": "#e8ccf7", "x": 452, "y": 286, "width": 154, "height": 23, "speed_x": 2, "speed_y": 23, "edge": "bounce"},
    {"form": "rectangle", "color": "#5286cb", "x": 296, "y": 661, "width": 88, "height": 67, "speed_x": 75, "speed_y": 11},
    {"form": "triangle", "color": "#ff026e", "x": 287, "y": 34, "width": 179, "height": 40, "speed_x": 49, "speed_y": -54},
    {"form": "rectangle", "color": "#e43bd4", "x": 736, "y": 109, "width": 96, "height": 93, "speed_x": -31, "speed_y": 60},
    {"form": "ellipse", "color": "#2ee433", "x": 90, "y": 348, "width": 128, "height": 78, "speed_x": 42, "speed_y": 26},
    {"form": "rectangle", "color": "#8ee67d", "x": 1106, "y": 518, "width": 142, "height": 18, "speed_x": -9, "speed_y": -30},
    {"form": "rectangle", "color": "#b9492b", "x": 723, "y": 689, "width": 47, "height": 17, "speed_x": -115, "edge": "bounce"},
    {"form": "triangle", "color": "#569220", "x": 737, "y": 113, "width": 69, "height": 62},
    {"form": "ellipse", "color": "#ba7fb3", "x": 388, "y": 105, "width": 23, "height": 68, "speed_x": -17, "speed_y": 49, "edge": "bounce"},
    {"form": "rectangle", "color": "#e42a9c", "x": 1059, "y": 540, "width": 172, "height": 62},
    {"form": "ellipse", "color": "#5a7b0a", "x": 265, "y": 470, "width": 115, "height": 38, "speed_x": -107},
    {"form": "triangle", "color": "#e43bd4", "x": 913, "y": 166, "width": 138, "height": 118, "speed_x": -88, "edge": "bounce"},
    {"form": "ellipse", "color": "#ccbae8", "x": 844, "y": 583, "width": 70, "height": 53, "speed_x": -7, "speed_y": -36},
    {"form": "diamond", "color": "#ccbae8", "x": 64, "y": 404, "width": 74, "height": 62, "speed_x": -113, "speed_y": 59},
    {"form": "diamond", "color": "#fae31a", "x": 554, "y": 253, "width": 146, "height": 128, "speed_x": -4, "speed_y": 48},
    {"form": "ellipse", "color": "#58e0a0", "x": 590, "y": 370, "width": 175, "height": 69, "speed_x": 9, "edge": "bounce"},
    {"form": "rectangle", "color": "#5a7b0a", "x": 945, "y": 533, "width": 173, "height": 105, "speed_x": 69},
    {"form": "diamond", "color": "#dc80bb", "x": 300, "y": 239, "width": 163, "height": 98, "speed_x": 46, "speed_y": -3},
    {"form": "triangle", "color": "#0e0d40", "x": 640, "y": 584, "width": 190, "height": 50},
    {"form": "diamond", "color": "#7ff31f", "x": 23, "y": 410, "width": 82, "height": 73, "speed_x": -68, "speed_y": -46, "edge": "bounce"},
    {"form": "diamond", "color": "#b5358d", "x": 831, "y": 182, "width": 98, "height": 88, "speed_x": 116, "speed_y": -50},
    {"form": "ellipse", "color": "#a67922", "x": 193, "y": 617, "width": 128, "height": 108, "speed_x": -113, "speed_y": -43},
    {"form": "diamond", "color": "#76118d", "x": 979, "y": 667, "width": 19, "height": 8},
    {"form": "ellipse", "color": "#8956d9", "x": 1253, "y": 335, "width": 7, "height": 129, "speed_x": -43},
    {"form": "triangle", "color": "#ba6019", "x": 175, "y": 515, "width": 159, "height": 130, "speed_x": -27, "speed_y": 48},
    {"form": "ellipse", "color": "#e3c3ed", "x": 1200, "y": 479, "width": 52, "height": 67, "speed_x": 100, "speed_y": -34},
    {"form": "triangle", "color": "#45fd33", "x": 740, "y": 664, "width": 47, "height": 6, "speed_x": -70},
    {"form": "rectangle", "color": "#b5358d", "x": 273, "y": 215, "width": 52, "height": 130},
    {"form": "rectangle", "color": "#58e0a0", "x": 403, "y": 189, "width": 61, "height": 6, "speed_x": 37, "edge": "bounce"},
    {"form": "rectangle", "color": "#b52391", "x": 747, "y": 483, "width": 35, "height": 84, "speed_x": -101, "edge": "bounce"},
    {"form": "diamond", "color": "#51178f", "x": 990, "y": 550, "width": 122, "height": 22, "speed_x": 86},
    {"form": "rectangle", "color": "#ba7fb3", "x": 1147, "y": 213, "width": 80, "height": 79, "speed_x": 113, "speed_y": 15, "edge": "bounce"},
    {"form": "diamond", "color": "#58e0a0", "x": 127, "y": 157, "width": 56, "height": 16},
    {"form": "diamond", "color": "#8ee67d", "x": 221, "y": 194, "width": 164, "height": 95, "speed_x": 116, "speed_y": -19, "edge": "bounce"},
    {"form": "rectangle", "color": "#5d1a97", "x": 1257, "y": 138, "width": 32, "height": 101, "speed_x": -12, "edge": "bounce"},
    {"form": "rectangle", "color": "#d8e389", "x": 306, "y": 75, "width": 147, "height": 11},
    {"form": "triangle", "color": "#0c3720", "x": 733, "y": 492, "width": 18, "height": 41, "speed_x": -44, "speed_y": 20, "edge": "bounce"},
    {"form": "rectangle", "color": "#51178f", "x": 721, "y": 729, "width": 35, "height": 7, "speed_x": -44},
    {"form": "rectangle", "color": "#8956d9", "x": 470, "y": 342, "width": 143, "height": 39},
    {"form": "ellipse", "color": "#0c3720", "x": 76, "y": 342, "width": 53, "height": 117, "speed_x": 7, "edge": "bounce"},
    {"form": "rectangle", "color": "#7ff31f", "x": 87, "y": 128, "width": 53, "height": 140, "speed_x": -24, "speed_y": 38},
    {"form": "rectangle", "color": "#9dc40f", "x": 1053, "y": 584, "width": 63, "height": 74, "speed_x": -75, "speed_y": 19},
    {"form": "diamond", "color": "#124bc8", "x": 1029, "y": 242, "width": 24, "height": 143, "speed_x": -4},
    {"form": "rectangle", "color": "#5437d3", "x": 219, "y": 403, "width": 86, "height": 65, "speed_x": -91, "edge": "bounce"},
    {"form": "diamond", "color": "#5a7b0a", "x": 464, "y": 44, "width": 147, "height": 67, "speed_x": -87},
    {"form": "ellipse", "color": "#80cf86", "x": 615, "y": 436, "width": 49, "height": 106, "speed_x": -92, "speed_y": 28, "edge": "bounce"},
    {"form": "triangle", "color": "#1cf44d", "x": 394, "y": 389, "width": 14, "height": 54, "speed_x": 96, "speed_y": -26},
    {"form": "diamond", "color": "#a30ddc", "x": 1153, "y": 426, "width": 71, "height": 65, "speed_x": 101},
    {"form": "triangle", "color": "#ee0691", "x": 1180, "y": 471, "width": 106, "height": 50, "speed_x": 27},
    {"form": "diamond", "color": "#0c3720", "x": 942, "y": 91, "width": 150, "height": 8},
    {"form": "triangle", "color": "#e42a9c", "x": 570, "y": 161, "width": 134, "height": 144},
    {"form": "ellipse", "color": "#e3c3ed", "x": 887, "y": 129, "width": 100, "height": 33},
    {"form": "triangle", "color": "#dc80bb", "x": 144, "y": 315, "width": 54, "height": 135, "speed_x": -84, "edge": "bounce"},
    {"form": "ellipse", "color": "#ba7fb3", "x": 87, "y": 446, "width": 101, "height": 53, "speed_x": 109, "speed_y": 37, "edge": "bounce"},
    {"form": "ellipse", "color": "#be7eaf", "x": 1175, "y": 234, "width": 47, "height": 108, "speed_x": -55, "speed_y": 17, "edge": "bounce"},
    {"form": "rectangle", "color": "#b8dc86", "x": 1004, "y": 199, "width": 12, "height": 108, "speed_x": 120, "speed_y": 55},
    {"form": "ellipse", "color": "#a67922", "x": 97, "y": 212, "width": 125, "height": 91, "speed_x": 70, "speed_y": 26},
    {"form": "diamond", "color": "#1cf44d", "x": 855, "y": 668, "width": 70, "height": 18, "speed_x": -22},
    {"form": "rectangle", "color": "#7ff31f", "x": 355, "y": 55, "width": 114, "height": 81, "speed_x": 93, "speed_y": 8},
    {"form": "diamond", "color": "#e3c3ed", "x": 1159, "y": 551, "width": 11, "height": 13, "speed_x": 120},
    {"form": "rectangle", "color": "#1cf44d", "x": 157, "y": 210, "width": 182, "height": 90, "speed_x": 15},
    {"form": "ellipse", "color": "#2ee433", "x": 604, "y": 261, "width": 140, "height": 13, "speed_x": 44, "speed_y": 58, "edge": "bounce"},
    {"form": "triangle", "color": "#7ff31f", "x": 383, "y": 421, "width": 76, "height": 33, "speed_x": -65},
    {"form": "rectangle", "color": "#b52391", "x": 566, "y": 104, "width": 189, "height": 117, "speed_x": -58, "speed_y": 44},
    {"form": "rectangle", "color": "#dc80bb", "x": 252, "y": 597, "width": 180, "height": 51, "speed_x": -59, "speed_y": 28, "edge": "bounce"},
    {"form": "ellipse", "color": "#b52391", "x": 510, "y": 108, "width": 171, "height": 58, "speed_x": 57, "speed_y": -33},
    {"form": "ellipse", "color": "#b52391", "x": 626, "y": 668, "width": 6, "height": 27, "speed_x": 18},
    {"form": "diamond", "color": "#9dc40f", "x": 972, "y": 513, "width": 175, "height": 16, "speed_x": 35, "speed_y": -24},
    {"form": "triangle", "color": "#ec3d7f", "x": 203, "y": 548, "width": 165, "height": 114, "speed_x": 34, "speed_y": 19},
    {"form": "rectangle", "color": "#e43bd4", "x": 293, "y": 491, "width": 22, "height": 124, "speed_x": -24, "speed_y": -13},
    {"form": "ellipse", "color": "#80cf86", "x": 692, "y": 349, "width": 40, "height": 116, "speed_x": -85, "speed_y": -27},
    {"form": "rectangle", "color": "#1cf44d", "x": 235, "y": 212, "width": 89, "height": 6, "speed_x": 82, "speed_y": 4},
    {"form": "rectangle", "color": "#2b7457", "x": 55, "y": 114, "width": 58, "height": 68, "speed_x": -14, "speed_y": 15},
    {"form": "rectangle", "color": "#c97d00", "x": 254, "y": 204, "width": 137, "height": 12, "speed_x": -100, "edge": "bounce"},
    {"form": "rectangle", "color": "#c97d00", "x": 618, "y": 201, "width": 143, "height": 74, "speed_x": -98, "speed_y": -57},
    {"form": "triangle", "color": "#58e0a0", "x": 36, "y": 659, "width": 177, "height": 32},
    {"form": "diamond", "color": "#fae31a", "x": 147, "y": 246, "width": 6, "height": 64},
    {"form": "ellipse", "color": "#be7eaf", "x": 172, "y": 432, "width": 77, "height": 35},
    {"form": "rectangle", "color": "#ba6019", "x": 1220, "y": 149, "width": 76, "height": 132},
    {"form": "ellipse", "color": "#be7eaf", "x": 1004, "y": 453, "width": 102, "height": 62, "speed_x": -20, "edge": "bounce"},
    {"form": "rectangle", "color": "#5a7b0a", "x": 940, "y": 244, "width": 21, "height": 123, "speed_x": -16, "speed_y": 36},
    {"form": "triangle", "color": "#ba6019", "x": 243, "y": 461, "width": 20, "height": 141, "speed_x": 71},
    {"form": "ellipse", "color": "#6ca7f1", "x": 59, "y": 283, "width": 67, "height": 48, "speed_x": -88, "speed_y": -5},
    {"form": "rectangle", "color": "#b8dc86", "x": 423, "y": 38, "width": 14, "height": 40, "speed_x": 113},
    {"form": "triangle", "color": "#5437d3", "x": 172, "y": 443, "width": 52, "height": 46},
    {"form": "rectangle", "color": "#0c3720", "x": 589, "y": 250, "width": 162, "height": 47, "speed_x": -67, "edge": "bounce"},
    {"form": "triangle", "color": "#e42a9c", "x": 1005, "y": 462, "width": 63, "height": 61},
    {"form": "diamond", "color": "#0c3720", "x": 1081, "y": 638, "width": 10, "height": 15, "speed_x": 15, "speed_y": -6, "edge": "bounce"},
    {"form": "ellipse", "color": "#ba7fb3", "x": 355, "y": 306, "width": 124, "height": 140, "speed_x": -83},
    {"form": "rectangle", "color": "#d8e389", "x": 111, "y": 625, "width": 138, "height": 53, "speed_x": -51},
    {"form": "rectangle", "color": "#b52391", "x": 511, "y": 144, "width": 159, "height": 39, "speed_x": -33, "edge": "bounce"},
    {"form": "ellipse", "color": "#5ad8f2", "x": 125, "y": 13, "width": 60, "height": 18, "speed_x": 4, "speed_y": -41},
    {"form": "rectangle", "color": "#c29150", "x": 335, "y": 542, "width": 158, "height": 112, "speed_x": -94, "speed_y": 43, "edge": "bounce"},
    {"form": "triangle", "color": "#b5358d", "x": 433, "y": 338, "width": 133, "height": 76, "speed_x": 37},
    {"form": "triangle", "color": "#5a7b0a", "x": 862, "y": 627, "width": 156, "height": 31, "speed_x": 24, "speed_y": 37},
    {"form": "rectangle", "color": "#2ee433", "x": 332, "y": 623, "width": 7, "height": 71, "speed_x": -65, "speed_y": 45, "edge": "bounce"},
    {"form": "diamond", "color": "#d8e389", "x": 101, "y": 113, "width": 147, "height": 96, "speed_x": 65, "speed_y": 60},
    {"form": "diamond", "color": "#b82978", "x": 1049, "y": 563, "width": 43, "height": 71},
    {"form": "diamond", "color": "#b52391", "x": 666, "y": 531, "width": 143, "height": 73, "speed_x": 113, "speed_y": -5},
    {"form": "rectangle", "color": "#e42a9c", "x": 306, "y": 109, "width": 27, "height": 107, "speed_x": 3},
    {"form": "triangle", "color": "#a67922", "x": 1265, "y": 273, "width": 26, "height": 111},
    {"form": "triangle", "color": "#d44fc1", "x": 737, "y": 646, "width": 129, "height": 11, "speed_x": 71, "speed_y": 46, "edge": "bounce"},
    {"form": "rectangle", "color": "#ee0691", "x": 68, "y": 434, "width": 50, "height": 73, "speed_x": -19},
    {"form": "diamond", "color": "#e43bd4", "x": 769, "y": 401, "width": 116, "height": 135, "speed_x": -53, "speed_y": -24, "edge": "bounce"},
    {"form": "ellipse", "color": "#c29150", "x": 568, "y": 583, "width": 11, "height": 56, "speed_x": 53},
    {"form": "rectangle", "color": "#b8dc86", "x": 209, "y": 254, "width": 156, "height": 38, "speed_x": -90, "speed_y": -43, "edge": "bounce"},
    {"form": "triangle", "color": "#0c3720", "x": 697, "y": 72, "width": 109, "height": 14, "speed_x": -84},
    {"form": "triangle", "color": "#ff026e", "x": 552, "y": 231, "width": 124, "height": 108, "speed_x": -60},
    {"form": "ellipse", "color": "#fae31a", "x": 971, "y": 385, "width": 168, "height": 75, "speed_x": 15, "speed_y": -22, "edge": "bounce"},
    {"form": "rectangle", "color": "#9dc40f", "x": 192, "y": 189, "width": 152, "height": 112},
    {"form": "diamond", "color": "#d44fc1", "x": 460, "y": 200, "width": 49, "height": 93, "speed_x": 40, "speed_y": 4, "edge": "bounce"},
    {"form": "ellipse", "color": "#be7eaf", "x": 469, "y": 121, "width": 121, "height": 92, "speed_x": 4},
    {"form": "diamond", "color": "#ee0691", "x": 306, "y": 467, "width": 183, "height": 137, "speed_x": 106, "speed_y": 7},
    {"form": "triangle", "color": "#ee0691", "x": 909, "y": 136, "width": 65, "height": 88},
    {"form": "rectangle", "color": "#dc80bb", "x": 759, "y": 535, "width": 99, "height": 113},
    {"form": "triangle", "color": "#d8e389", "x": 1108, "y": 223, "width": 150, "height": 61, "speed_x": 53, "speed_y": 27, "edge": "bounce"},
    {"form": "rectangle", "color": "#1cf44d", "x": 1093, "y": 496, "width": 160, "height": 66, "speed_x": 19, "speed_y": -59, "edge": "bounce"},
    {"form": "ellipse", "color": "#76118d", "x": 368, "y": 613, "width": 171, "height": 93, "speed_x": -44, "edge": "bounce"}
  ]
}
