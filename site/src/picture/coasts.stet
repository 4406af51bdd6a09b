// The coasts, sketched by hand to within a few degrees. They're for finding one's bearings.

// Each corner is in degrees east and north.
pub type Outline = List<(Int, Int)>

pub const lands: List<Outline> = [
  // North America
  [
    (-168, 66), (-162, 70), (-156, 71), (-141, 70), (-128, 70), (-115, 68), (-96, 68), (-94, 72),
    (-88, 68), (-82, 69), (-82, 66), (-88, 64), (-94, 61), (-93, 57), (-82, 55), (-80, 51),
    (-77, 56), (-78, 62), (-72, 61), (-68, 58), (-64, 60), (-56, 53), (-60, 50), (-67, 49),
    (-61, 46), (-70, 43), (-74, 40), (-76, 35), (-81, 31), (-80, 25), (-82, 26), (-84, 30),
    (-94, 29), (-97, 27), (-97, 21), (-95, 18), (-91, 19), (-90, 21), (-87, 21), (-88, 16),
    (-83, 15), (-83, 10), (-77, 9), (-80, 7), (-86, 10), (-88, 13), (-94, 16), (-97, 16),
    (-105, 19), (-106, 23), (-113, 31), (-109, 23), (-114, 27), (-117, 33), (-121, 35),
    (-124, 40), (-124, 48), (-131, 55), (-137, 59), (-147, 61), (-154, 58), (-164, 55),
    (-158, 58), (-165, 61), (-161, 64),
  ],
  // South America
  [
    (-77, 8), (-72, 12), (-62, 11), (-57, 6), (-52, 5), (-50, 0), (-40, -3), (-35, -6), (-35, -9),
    (-39, -13), (-41, -22), (-48, -25), (-49, -29), (-54, -35), (-57, -35), (-57, -38),
    (-62, -39), (-67, -46), (-66, -48), (-69, -51), (-65, -55), (-72, -54), (-76, -49),
    (-73, -42), (-74, -37), (-71, -30), (-70, -18), (-76, -14), (-81, -5), (-80, 0), (-77, 4),
  ],
  // Africa
  [
    (-6, 36), (-10, 30), (-17, 22), (-17, 14), (-13, 8), (-8, 4), (4, 6), (6, 4), (10, 4),
    (9, -1), (14, -11), (12, -18), (15, -27), (19, -35), (27, -34), (33, -28), (35, -24),
    (35, -20), (41, -15), (39, -6), (42, -1), (48, 5), (51, 12), (44, 11), (39, 16), (32, 31),
    (22, 33), (19, 30), (10, 34), (11, 37), (2, 37),
  ],
  // Eurasia
  [
    (-9, 37), (-9, 43), (-2, 43), (-1, 46), (-5, 48), (2, 51), (8, 54), (8, 57), (11, 57),
    (11, 54), (20, 55), (24, 59), (30, 60), (22, 60), (21, 63), (25, 65), (22, 66), (17, 62),
    (19, 60), (16, 56), (13, 55), (11, 59), (6, 58), (5, 62), (11, 65), (16, 69), (26, 71),
    (41, 67), (35, 65), (44, 67), (60, 69), (68, 69), (70, 73), (80, 73), (88, 75), (104, 78),
    (113, 76), (113, 73), (128, 73), (131, 71), (141, 73), (161, 69), (171, 70), (180, 69),
    (180, 63), (170, 60), (164, 60), (162, 55), (157, 51), (156, 57), (162, 62), (154, 59),
    (143, 59), (136, 55), (141, 53), (140, 48), (135, 43), (131, 43), (127, 40), (130, 35),
    (126, 34), (125, 39), (121, 41), (118, 39), (122, 37), (119, 35), (122, 30), (117, 23),
    (110, 21), (106, 20), (109, 15), (109, 11), (105, 9), (100, 13), (99, 10), (103, 5), (104, 1),
    (101, 3), (98, 8), (98, 16), (94, 16), (91, 23), (87, 21), (80, 16), (80, 10), (77, 8),
    (73, 17), (72, 21), (69, 22), (66, 25), (57, 26), (52, 28), (48, 30), (51, 24), (56, 26),
    (60, 22), (55, 17), (44, 13), (42, 17), (35, 28), (33, 30), (36, 36), (28, 37), (26, 41),
    (23, 40), (23, 37), (19, 41), (13, 46), (12, 44), (18, 40), (16, 38), (15, 40), (9, 44),
    (3, 43), (0, 39), (-2, 37), (-6, 36),
  ],
  // The tip of Siberia
  [(-180, 69), (-170, 66), (-173, 64), (-180, 65)],
  // Australia
  [
    (114, -22), (113, -26), (116, -32), (115, -34), (118, -35), (124, -33), (131, -31),
    (136, -35), (138, -34), (141, -38), (146, -39), (150, -37), (154, -28), (151, -23),
    (146, -19), (142, -11), (141, -17), (135, -15), (137, -12), (131, -12), (129, -15),
    (126, -14), (121, -20),
  ],
  // Antarctica
  [
    (-180, -90), (-180, -78), (-155, -78), (-135, -75), (-100, -73), (-75, -72), (-58, -63),
    (-62, -74), (-40, -78), (-10, -71), (30, -69), (55, -66), (72, -69), (90, -66), (135, -66),
    (170, -71), (165, -77), (180, -78), (180, -90),
  ],
  // Greenland
  [
    (-44, 60), (-50, 62), (-54, 68), (-58, 75), (-72, 78), (-60, 82), (-30, 83), (-14, 81),
    (-20, 76), (-22, 70), (-40, 65),
  ],
  // Baffin Island
  [(-89, 73), (-78, 73), (-68, 70), (-62, 67), (-66, 62), (-77, 65), (-73, 68), (-88, 70)],
  // Ellesmere Island
  [(-95, 75), (-80, 75), (-63, 82), (-80, 83), (-97, 80)],
  // Victoria Island
  [(-125, 72), (-122, 74), (-105, 73), (-101, 69), (-114, 69)],
  // Newfoundland
  [(-59, 48), (-56, 52), (-53, 47)],
  // Cuba
  [(-85, 22), (-81, 24), (-74, 20), (-78, 20)],
  // Hispaniola
  [(-74, 18), (-72, 20), (-68, 19), (-70, 18)],
  // Iceland
  [(-24, 66), (-15, 67), (-13, 65), (-19, 63)],
  // Britain
  [(-5, 50), (1, 51), (2, 53), (-2, 56), (-3, 59), (-6, 58), (-5, 55), (-3, 54), (-5, 52)],
  // Ireland
  [(-10, 52), (-6, 52), (-6, 55), (-10, 55)],
  // Madagascar
  [(49, -12), (51, -16), (47, -25), (44, -25), (44, -17)],
  // Sri Lanka
  [(80, 10), (82, 7), (80, 6)],
  // Japan
  [
    (130, 31), (135, 33), (141, 35), (142, 41), (146, 43), (142, 46), (139, 39), (136, 37),
    (130, 34),
  ],
  // The Philippines
  [(120, 18), (122, 19), (123, 14), (127, 7), (122, 7), (120, 14)],
  // Sumatra
  [(95, 6), (98, 5), (106, -3), (106, -6), (102, -4)],
  // Java
  [(105, -6), (115, -7), (115, -9), (106, -8)],
  // Borneo
  [(109, 1), (117, 7), (119, 5), (116, -4), (110, -3)],
  // Sulawesi
  [(120, 1), (125, 2), (122, -5), (119, -5)],
  // New Guinea
  [(131, -1), (138, -2), (146, -5), (151, -10), (144, -8), (139, -9), (138, -5), (133, -4)],
  // Tasmania
  [(144, -41), (148, -41), (147, -44)],
  // New Zealand
  [(173, -34), (179, -38), (175, -42), (170, -47), (166, -46), (174, -39)],
]

pub const inland_seas: List<Outline> = [
  // The Black Sea
  [(28, 42), (31, 47), (37, 45), (42, 42), (35, 42), (31, 41)],
  // The Caspian Sea
  [(47, 45), (52, 47), (51, 44), (54, 37), (49, 38)],
]
