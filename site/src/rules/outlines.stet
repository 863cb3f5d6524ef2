// The drawings of the page's own alphabet. Capitals are 100 units tall and small letters 70, with
// y going up from the baseline.
//
// A bar lifts the cutter between strokes. Within a stroke, each step is one of these:
//   x,y                      a straight line to a point
//   bend_x,bend_y,x,y        a curve to a point, pulled toward the bend
//   x,y,wide,tall,from,to    part of an ellipse round a point, in degrees up from 3 o'clock
pub const outlines: List<(Text, Text)> = [
  ("A", "0,0 40,100 80,0 | 13,32 67,32"),
  ("B", "0,0 0,100 24,77,25,23,90,-90 0,54 | 24,54 28,27,28,27,90,-90 0,0"),
  ("C", "50,50,50,50,45,315"),
  ("D", "0,0 0,100 26,50,48,50,90,-90 0,0"),
  ("E", "54,100 0,100 0,0 54,0 | 0,53 48,53"),
  ("F", "52,100 0,100 0,0 | 0,53 46,53"),
  ("G", "50,50,50,50,45,315 85,46 56,46"),
  ("H", "0,0 0,100 | 68,0 68,100 | 0,53 68,53"),
  ("I", "0,0 0,100"),
  ("J", "44,100 22,24,22,24,0,-165"),
  ("K", "0,0 0,100 | 60,100 0,44 | 18,61 64,0"),
  ("L", "0,100 0,0 52,0"),
  ("M", "0,0 6,100 47,12 88,100 94,0"),
  ("N", "0,0 0,100 72,0 72,100"),
  ("O", "48,50,48,50,0,360"),
  ("P", "0,0 0,100 27,73,27,27,90,-90 0,46"),
  ("Q", "48,50,48,50,0,360 | 58,26 96,-6"),
  ("R", "0,0 0,100 27,74,26,26,90,-90 0,48 | 26,48 60,0"),
  ("S", "30,76,26,24,30,240 29,26,29,26,60,-155"),
  ("T", "0,100 70,100 | 35,100 35,0"),
  ("U", "0,100 34,34,34,34,180,360 68,100"),
  ("V", "0,100 39,0 78,100"),
  ("W", "0,100 29,0 59,96 89,0 118,100"),
  ("X", "0,0 66,100 | 2,100 68,0"),
  ("Y", "0,100 35,46 70,100 | 35,46 35,0"),
  ("Z", "3,100 64,100 0,0 66,0"),
  ("Æ", "0,0 56,100 108,100 | 56,100 56,0 108,0 | 56,53 102,53 | 18,32 56,32"),
  ("Œ", "114,100 48,50,48,50,90,270 114,0 | 62,100 62,0 | 62,53 108,53"),
  ("Ø", "48,50,48,50,0,360 | 6,0 90,100"),
  ("Ł", "12,100 12,0 64,0 | 0,42 36,64"),
  ("a", "31,35,31,35,0,360 | 62,70 62,0"),
  ("b", "0,100 0,0 | 31,35,31,35,0,360"),
  ("c", "33,35,33,35,45,315"),
  ("d", "31,35,31,35,0,360 | 62,100 62,0"),
  ("e", "0,37 32,35,32,35,3,320"),
  ("f", "14,0 33,80,19,20,180,60 | 0,70 38,70"),
  ("g", "31,35,31,35,0,360 | 62,70 32,-3,30,27,0,-150"),
  ("h", "0,100 0,0 | 27,42,27,28,180,0 54,0"),
  ("i", "0,70 0,0 | 0,94,2,2,0,360"),
  ("ı", "0,70 0,0"),
  ("j", "18,70 0,-12,18,18,0,-90 | 18,94,2,2,0,360"),
  ("k", "0,100 0,0 | 45,70 0,28 | 15,42 49,0"),
  ("l", "0,100 14,14,14,14,180,280"),
  ("m", "0,70 0,0 | 22,46,22,24,180,0 44,0 | 66,46,22,24,180,0 88,0"),
  ("n", "0,70 0,0 | 27,42,27,28,180,0 54,0"),
  ("o", "33,35,33,35,0,360"),
  ("p", "0,70 0,-30 | 31,35,31,35,0,360"),
  ("q", "31,35,31,35,0,360 | 62,70 62,-30"),
  ("r", "0,70 0,0 | 27,42,27,28,180,70"),
  ("s", "23,53,20,17,30,240 22,18,22,18,60,-155"),
  ("t", "13,92 30,17,17,17,180,300 | 0,70 37,70"),
  ("u", "0,70 27,28,27,28,180,360 | 54,70 54,0"),
  ("v", "0,70 29,0 58,70"),
  ("w", "0,70 22,0 45,68 68,0 90,70"),
  ("x", "0,0 52,70 | 1,70 53,0"),
  ("y", "0,70 30,0 | 60,70 22,-18 17,-30,5,-30"),
  ("z", "2,70 49,70 0,0 51,0"),
  ("æ", "27,35,27,35,0,360 | 54,70 54,0 | 54,37 82,35,28,35,3,320"),
  ("œ", "30,35,30,35,0,360 | 60,37 89,35,29,35,3,320"),
  ("ø", "33,35,33,35,0,360 | 2,0 64,70"),
  ("ł", "14,100 28,14,14,14,180,280 | 0,44 28,62"),
  ("ß", "0,0 24,78,24,22,180,-90 27,28,28,28,90,-110"),
  ("0", "31,50,31,50,0,360"),
  ("1", "0,80 25,100 25,0"),
  ("2", "29,73,27,27,165,-40 0,0 59,0"),
  ("3", "28,77,25,23,155,-90 28,27,29,27,90,-160"),
  ("4", "50,0 50,100 0,28 66,28"),
  ("5", "54,100 12,100 28,32,31,32,130,-150"),
  ("6", "42,100 30,30,30,30,150,510"),
  ("7", "0,100 60,100 18,0"),
  ("8", "29,77,24,23,-90,270 | 29,27,29,27,90,450"),
  ("9", "18,0 30,70,30,30,-30,330"),
  (".", "0,2,2,2,0,360"),
  (",", "8,6 0,-16"),
  (":", "0,2,2,2,0,360 | 0,60,2,2,0,360"),
  (";", "8,6 0,-16 | 7,60,2,2,0,360"),
  ("!", "0,100 0,28 | 0,2,2,2,0,360"),
  ("¡", "0,-30 0,42 | 0,68,2,2,0,360"),
  ("?", "24,77,24,23,165,-55 24,48,24,28 | 24,2,2,2,0,360"),
  ("¿", "24,-7,24,23,345,125 24,22,24,42 | 24,68,2,2,0,360"),
  ("'", "0,100 0,76"),
  ("‘", "0,100 7,77"),
  ("’", "7,100 0,77"),
  ("\"", "0,100 0,76 | 20,100 20,76"),
  ("“", "0,100 7,77 | 20,100 27,77"),
  ("”", "7,100 0,77 | 27,100 20,77"),
  ("«", "20,60 0,38 20,16 | 44,60 24,38 44,16"),
  ("»", "0,60 20,38 0,16 | 24,60 44,38 24,16"),
  ("-", "0,40 30,40"),
  ("–", "0,40 56,40"),
  ("—", "0,40 96,40"),
  ("…", "0,2,2,2,0,360 | 28,2,2,2,0,360 | 56,2,2,2,0,360"),
  ("·", "0,48,2,2,0,360"),
  ("•", "0,48,7,7,0,360"),
  ("°", "0,86,14,14,0,360"),
  ("/", "0,0 40,100"),
  ("(", "22,100 -18,42,22,-16"),
  (")", "0,100 40,42,0,-16"),
  ("+", "0,46 56,46 | 28,18 28,74"),
  ("=", "0,60 54,60 | 0,32 54,32"),
  ("#", "14,0 28,100 | 42,0 56,100 | 4,68 70,68 | 0,32 66,32"),
  ("&", "76,0 34,81,19,19,215,-50 29,26,27,26,125,310 74,44"),
  ("♥", "45,4 23,70,23,23,220,10 68,70,23,23,170,-40 45,4"),
  ("★", "48,100 60,64 96,64 67,41 78,4 48,27 18,4 29,41 0,64 36,64 48,100"),
  ("∞", "24,48,24,24,45,315 92,48,24,24,135,-135 41,65"),
]

// Each stroke of these characters stands apart from the others. The rest are in one piece.
pub const in_parts = "ij:;!¡?¿\"“”«»…="

// A cedilla or an ogonek joins its letter. Each stroke of any other accent stands apart.
pub fn joins_its_letter(mark: Char) -> Bool { mark is '\u{327}' | '\u{328}' }

// These are drawn round x = 0. Those that go above a letter rest on y = 0, and are lifted onto it.
pub table accent_above(mark: Char) -> Str? {
  '\u{300}' => "7,0 -9,17"
  '\u{301}' => "-7,0 9,17"
  '\u{302}' => "-16,0 0,16 16,0"
  '\u{303}' => "-20,4 -11,20,0,9 11,-2,20,14"
  '\u{304}' => "-18,6 18,6"
  '\u{306}' => "0,16,16,15,180,360"
  '\u{307}' => "0,8,2,2,0,360"
  '\u{308}' => "-14,8,2,2,0,360 | 14,8,2,2,0,360"
  '\u{30a}' => "0,9,10,10,0,360"
  '\u{30b}' => "-15,0 -3,17 | 7,0 19,17"
  '\u{30c}' => "-16,16 0,0 16,16"
  else      => none
}

pub table accent_below(mark: Char, letter: Char) -> Str? {
  '\u{326}' | 'S' or 's' or 'T' or 't' => "3,-14 -4,-30"
  '\u{327}' | 'C' or 'c' or 'S' or 's' => "3,0 2,-20,11,9,100,-130"
  '\u{328}' | 'A'                      => "40,0 38,-17,11,11,130,310"
  '\u{328}' | 'a'                      => "31,0 29,-17,11,11,130,310"
  '\u{328}' | 'E'                      => "24,0 22,-17,11,11,130,310"
  '\u{328}' | 'e'                      => "12,2 10,-17,11,11,130,310"
  _         | _                        => none
}

// The crossed box that stands in for a character that the alphabet lacks.
pub const placeholder_outline = "0,0 0,100 56,100 56,0 0,0 | 0,0 56,100 | 0,100 56,0"
