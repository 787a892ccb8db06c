// The towns of Cyprus, and how far apart they are.
import json { Json }

// Each town's approximate centre, in thousandths of a degree.
pub table Town     | label: Str         | latitude: Int | longitude: Int {
  agros            | "Agros"            | 34_917        | 33_018
  akaki            | "Akaki"            | 35_135        | 33_130
  aradippou        | "Aradippou"        | 34_950        | 33_590
  athienou         | "Athienou"         | 35_062        | 33_541
  ayia_napa        | "Ayia Napa"        | 34_989        | 33_999
  chloraka         | "Chloraka"         | 34_797        | 32_408
  dali             | "Dali"             | 35_022        | 33_421
  deryneia         | "Deryneia"         | 35_060        | 33_958
  episkopi         | "Episkopi"         | 34_672        | 32_901
  famagusta        | "Famagusta"        | 35_120        | 33_935
  germasogeia      | "Germasogeia"      | 34_718        | 33_085
  geroskipou       | "Geroskipou"       | 34_760        | 32_452
  kakopetria       | "Kakopetria"       | 34_989        | 32_903
  kiti             | "Kiti"             | 34_847        | 33_572
  kofinou          | "Kofinou"          | 34_825        | 33_391
  kokkinotrimithia | "Kokkinotrimithia" | 35_153        | 33_200
  kolossi          | "Kolossi"          | 34_668        | 32_934
  kyrenia          | "Kyrenia"          | 35_333        | 33_318
  lakatamia        | "Lakatamia"        | 35_113        | 33_310
  larnaca          | "Larnaca"          | 34_920        | 33_623
  latsia           | "Latsia"           | 35_100        | 33_378
  lefkara          | "Lefkara"          | 34_867        | 33_307
  limassol         | "Limassol"         | 34_685        | 33_035
  livadia          | "Livadia"          | 34_950        | 33_628
  morphou          | "Morphou"          | 35_198        | 32_992
  nicosia          | "Nicosia"          | 35_170        | 33_362
  omodos           | "Omodos"           | 34_848        | 32_808
  oroklini         | "Oroklini"         | 34_982        | 33_655
  paphos           | "Paphos"           | 34_775        | 32_424
  paralimni        | "Paralimni"        | 35_038        | 33_982
  parekklisia      | "Parekklisia"      | 34_742        | 33_160
  peyia            | "Peyia"            | 34_883        | 32_383
  pissouri         | "Pissouri"         | 34_669        | 32_701
  platres          | "Platres"          | 34_888        | 32_864
  polis            | "Polis"            | 35_033        | 32_426
  rizokarpaso      | "Rizokarpaso"      | 35_598        | 34_380
  sotira           | "Sotira"           | 35_028        | 33_951
  strovolos        | "Strovolos"        | 35_140        | 33_340
  tala             | "Tala"             | 34_837        | 32_431
  trikomo          | "Trikomo"          | 35_286        | 33_891
  tseri            | "Tseri"            | 35_073        | 33_323
  xylofagou        | "Xylofagou"        | 34_977        | 33_849
  ypsonas          | "Ypsonas"          | 34_688        | 32_961
  zygi             | "Zygi"             | 34_732        | 33_336
}

pub Town is Json

// The island is small enough to treat as flat. These are the metres in a thousandth of a degree.
pub const metres_north = 111
pub const metres_east = 91

// The square of the straight-line distance in metres, which keeps comparisons exact.
pub fn Town.squared_distance(self, other: Town) -> Int {
  north = (@latitude - other.latitude) * metres_north
  east = (@longitude - other.longitude) * metres_east
  north * north + east * east
}

pub type Kilometres = Int where 0 <= it <= 250, "Enter a distance from 0 to 250 km."

pub fn Town.is_within(self, limit: Kilometres, other: Town) -> Bool {
  @squared_distance(other) <= limit * limit * 1_000_000
}

test "Limassol is about 57 km from Paphos, and 62 km from Nicosia" {
  expect Town.limassol.is_within(57, :paphos) and not Town.limassol.is_within(56, :paphos)
  expect Town.limassol.is_within(62, :nicosia) and not Town.limassol.is_within(61, :nicosia)
}

test "distance is the same both ways, and only a town is no distance from itself" (
  a: Town,
  b: Town,
) {
  expect a.squared_distance(b) == b.squared_distance(a)
  expect a.is_within(0, b) == (a == b)
}
