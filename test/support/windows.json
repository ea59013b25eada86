{
  "widths": [320, 321, 360, 375, 390, 441, 480, 481, 500, 521, 600, 680, 761, 900, 960, 1280, 1600],
  "heights": [320, 381, 400, 440, 480, 520, 525, 620, 720, 760, 970]
}
