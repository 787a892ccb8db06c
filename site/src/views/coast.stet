// A sketch of the coast of Cyprus, clockwise from Cape Arnaoutis. Each point is a longitude and a
// latitude, in thousandths of a degree.
pub const coast_points: List<(Int, Int)> = [
  (32_280, 35_100), (32_340, 35_060), (32_400, 35_045), (32_470, 35_075), (32_520, 35_140),
  (32_550, 35_170), (32_620, 35_180), (32_660, 35_195), (32_730, 35_180), (32_810, 35_150),
  (32_870, 35_150), (32_920, 35_190), (32_940, 35_270), (32_940, 35_330), (32_920, 35_400),
  (33_000, 35_370), (33_100, 35_355), (33_200, 35_358), (33_320, 35_345), (33_470, 35_335),
  (33_620, 35_355), (33_750, 35_400), (33_900, 35_410), (34_030, 35_460), (34_150, 35_520),
  (34_250, 35_560), (34_370, 35_630), (34_470, 35_660), (34_585, 35_695), (34_570, 35_645),
  (34_470, 35_600), (34_360, 35_540), (34_250, 35_470), (34_140, 35_400), (34_080, 35_370),
  (34_060, 35_320), (33_970, 35_310), (33_920, 35_270), (33_900, 35_190), (33_955, 35_120),
  (34_010, 35_060), (34_060, 35_015), (34_085, 34_960), (34_000, 34_975), (33_910, 34_970),
  (33_860, 34_940), (33_800, 34_965), (33_720, 34_980), (33_660, 34_960), (33_640, 34_910),
  (33_635, 34_860), (33_605, 34_815), (33_540, 34_810), (33_490, 34_775), (33_410, 34_745),
  (33_340, 34_722), (33_260, 34_700), (33_150, 34_705), (33_060, 34_675), (33_015, 34_640),
  (33_010, 34_600), (33_035, 34_565), (32_940, 34_570), (32_920, 34_620), (32_880, 34_660),
  (32_800, 34_660), (32_700, 34_640), (32_620, 34_665), (32_500, 34_705), (32_410, 34_750),
  (32_390, 34_820), (32_350, 34_860), (32_315, 34_900), (32_310, 34_960), (32_275, 35_030),
]
