[
  [320, 568], [360, 640], [375, 553], [390, 664], [568, 320], [640, 360], [667, 331], [667, 375],
  [844, 340], [844, 390], [915, 360], [600, 600], [640, 600], [700, 470], [800, 570], [1280, 800]
]
