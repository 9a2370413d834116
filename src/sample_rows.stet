// A made-up season around Marsabit. The places are real, but the walks and the groups aren't.
// Days count from the one on which it's loaded.

// Each has a name, a latitude, a longitude and a note.
pub const places: List<(Text, F64, F64, Text)> = [
  ("Marsabit", 2.33, 37.99, "The library's store"),
  ("Logologo", 1.98, 37.91, "Borehole"),
  ("Laisamis", 1.60, 37.81, "Wells in the sand river"),
  ("Korr", 2.00, 37.51, "Shade by the north wells"),
  ("Ngurunit", 1.74, 37.29, "Singing wells"),
  ("Kargi", 2.51, 37.57, "Shallow wells"),
  ("Maikona", 2.93, 37.63, "Wells at the edge of the Chalbi"),
  ("Kalacha", 3.13, 37.42, "Springs and doum palms"),
  ("Bubisa", 2.70, 38.09, "Borehole"),
]

pub const walks: List<(Text, Text, Int)> = [
  ("Marsabit", "Logologo", 2),
  ("Marsabit", "Kargi", 2),
  ("Marsabit", "Bubisa", 2),
  ("Logologo", "Laisamis", 2),
  ("Logologo", "Korr", 2),
  ("Laisamis", "Korr", 2),
  ("Korr", "Ngurunit", 1),
  ("Korr", "Kargi", 2),
  ("Kargi", "Maikona", 2),
  ("Maikona", "Kalacha", 1),
  ("Maikona", "Bubisa", 3),
]

// The stops here are fixed, since that's where the boxes are refilled.
pub const base = "Marsabit"

pub const stops: List<(Int, Text)> = [
  (-24, "Marsabit"), (-21, "Logologo"), (-18, "Laisamis"), (-15, "Korr"), (-13, "Ngurunit"),
  (-9, "Kargi"), (-6, "Maikona"), (-4, "Kalacha"), (1, "Bubisa"), (4, "Marsabit"), (7, "Logologo"),
  (11, "Korr"), (14, "Ngurunit"), (19, "Kargi"), (24, "Maikona"), (27, "Kalacha"),
]

// Each stay has a place, a first day and a last day.
pub const groups: List<(Text, List<(Text, Int, Int)>)> = [
  ("Dubsahai camp", [("Korr", -20, -8), ("Ngurunit", -6, 3), ("Korr", 5, 18), ("Kargi", 21, 34)]),
  ("Lekuton family", [("Ngurunit", -18, -2), ("Laisamis", 1, 6), ("Ngurunit", 9, 29)]),
  ("Galgallo camp", [("Maikona", -12, -4), ("Bubisa", -1, 12), ("Maikona", 17, 32)]),
  ("Guyo family", [("Kalacha", -10, 6), ("Maikona", 8, 22), ("Kalacha", 25, 40)]),
  ("Orguba camp", [("Laisamis", -25, -14), ("Logologo", -10, 8), ("Korr", 11, 25)]),
  ("Boru camp", [("Logologo", -26, -17), ("Kargi", -5, 13), ("Korr", 16, 30)]),
]

// One group's plans have just changed from these, so that there's a suggestion to look at.
pub const changed_group = "Boru camp"
pub const earlier_stays: List<(Text, Int, Int)> = [("Logologo", -26, -17), ("Kargi", -5, 22)]
