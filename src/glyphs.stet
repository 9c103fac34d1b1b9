// A roman alphabet, as pen strokes in the notation of outline.parse. Here y runs up from the
// baseline: small letters are 9 high, and capitals 14. A letter's margin on the left is repeated on
// its right.
pub table strokes(letter: Char) -> Str? {
  'A'  => "1.5,0 6.5,14 11.5,0; 3.2,4.6 9.8,4.6; 0,0 3.6,0; 9.2,0 13.2,0"
  'B'  => "2,0 2,14; 0,14 5,14 ~9,14 ~9,7.5 5,7.5 2,7.5; 5,7.5 ~10,7.5 ~10,0 5,0 0,0"
  'C'  => "11.5,14 11.5,10.5 ~10.5,14.2 7,14.2 ~0.7,14.2 ~0.7,-0.2 7,-0.2 ~10.5,-0.2 11.7,3.2"
  'D'  => "2,0 2,14; 0,14 5,14 ~12,14 ~12,0 5,0 0,0"
  'E'  => "2,0 2,14; 0,14 9.5,14 9.8,11; 2,7.3 7,7.3; 7,9 7,5.6; 0,0 9.8,0 10.4,3.4"
  'F'  => "2,0 2,14; 0,14 9.5,14 9.8,11; 2,7 7,7; 7,8.7 7,5.3; 0,0 4.4,0"
  'G'  => "11,14 11,10.5 ~10,14.2 7,14.2 ~0.7,14.2 ~0.7,-0.2 7,-0.2 ~9.5,-0.2 11,1.2 11,5.6; 8.5,5.6 12.6,5.6"
  'H'  => "2,0 2,14; 11,0 11,14; 2,7.3 11,7.3; 0,0 4,0; 0,14 4,14; 9,0 13,0; 9,14 13,14"
  'I'  => "2,0 2,14; 0,0 4,0; 0,14 4,14"
  'J'  => "5,14 5,3.5 ~5,-0.2 2.4,-0.2 ~0.3,-0.2 0.3,2.4; 3,14 7,14"
  'K'  => "2,0 2,14; 10,14 2,6; 4.6,8.4 10.6,0; 0,0 4,0; 0,14 4,14; 8,14 11.8,14; 8.4,0 12.4,0"
  'L'  => "2,0 2,14; 0,14 4.2,14; 0,0 9.4,0 10,3.4"
  'M'  => "2,0 2,14 7.7,0 13.4,14 13.4,0; 0,0 4,0; 0,14 2,14; 13.4,14 15.4,14; 11.4,0 15.4,0"
  'N'  => "2,0 2,14 11,0 11,14; 0,0 4,0; 0,14 2,14; 9,14 13,14"
  'O'  => "6.9,14.2 ~0.7,14.2 ~0.7,-0.2 ~13.1,-0.2 ~13.1,14.2 6.9,14.2"
  'P'  => "2,0 2,14; 0,14 5,14 ~9.6,14 ~9.6,6.4 5,6.4 2,6.4; 0,0 4.4,0"
  'Q'  => "6.9,14.2 ~0.7,14.2 ~0.7,-0.2 ~13.1,-0.2 ~13.1,14.2 6.9,14.2; 6.5,-0.2 ~9,-3.6 12.6,-3.2"
  'R'  => "2,0 2,14; 0,14 5,14 ~9.4,14 ~9.4,7 5,7 2,7; 5.4,7 10.2,0 11.8,0; 0,0 4.2,0"
  'S'  => "8.2,14 8.2,10.8 ~7.4,14.2 4.6,14.2 ~1.2,14.2 ~1.2,8.6 4.8,7.2 ~8.7,5.7 ~8.7,-0.2 4.8,-0.2 ~1.6,-0.2 0.8,3.6 0.8,0"
  'T'  => "5.7,0 5.7,14; 0,10.8 0.3,14 11.1,14 11.4,10.8; 3.4,0 8,0"
  'U'  => "2,14 2,5 ~2,-0.2 ~11,-0.2 11,5 11,14; 0,14 4,14; 9,14 13,14"
  'V'  => "1.7,14 6.5,0 11.3,14; 0,14 4,14; 9.2,14 13,14"
  'W'  => "1.7,14 5.4,0 9,13 12.6,0 16.3,14; 0,14 3.8,14; 14.2,14 18,14"
  'X'  => "2,14 10.4,0; 10.2,14 1.8,0; 0,14 4.2,14; 8.2,14 12,14; 0,0 3.8,0; 8.2,0 12.4,0"
  'Y'  => "1.8,14 6,6.4 10.2,14; 6,6.4 6,0; 0,14 4,14; 8.2,14 12,14; 3.8,0 8.2,0"
  'Z'  => "0.8,11 1.1,14 9.8,14 0.5,0 9.9,0 10.3,3.2"
  'a'  => "1.2,7.2 ~1.6,9.1 3.8,9.1 ~6.3,9.1 6.3,6 6.3,1.4 ~6.3,-0.4 7.9,0.3; 6.3,5.3 ~0.6,4.8 0.6,2 ~0.6,-0.1 2.8,-0.1 ~4.8,-0.1 6.3,2"
  'b'  => "0,14.2 1.6,14.6 1.6,0.6; 1.6,7 ~2.8,9.1 4.7,9.1 ~8.2,9.1 ~8.2,-0.1 4.5,-0.1 ~2.8,-0.1 1.6,1"
  'c'  => "6.8,7 ~6.4,9.1 4.3,9.1 ~0.6,9.1 ~0.6,-0.1 4.2,-0.1 ~6.1,-0.1 7,1.8"
  'd'  => "5.5,14.2 7.1,14.6 7.1,0 8.5,0; 7.1,7.4 ~6,9.1 4.2,9.1 ~0.6,9.1 ~0.6,-0.1 4,-0.1 ~6,-0.1 7.1,2"
  'e'  => "0.7,5.3 7.1,5.3 ~7.1,9.1 4.1,9.1 ~0.6,9.1 ~0.6,-0.1 4.2,-0.1 ~6.2,-0.1 7.1,1.8"
  'f'  => "2,0 2,10.5 ~2,14.6 4.4,14.6 ~5.3,14.6 5.6,13.6; 0,9 4.8,9; 0.2,0 4.2,0"
  'g'  => "3.9,9.1 ~1.1,9.1 ~1.1,3.2 ~6.7,3.2 ~6.7,9.1 3.9,9.1; 6,8.4 8,9; 2.4,3.5 ~0.2,1 3,0.8 5,0.7 ~7.8,0.5 ~7.8,-4.4 4,-4.4 ~0.5,-4.4 ~0.5,-0.6 2,0.7"
  'h'  => "0,14.2 1.6,14.6 1.6,0; 1.6,6.6 ~3.2,9.1 5,9.1 ~7.4,9.1 7.4,6 7.4,0; 0,0 3.2,0; 5.8,0 9,0"
  'i'  => "0.1,8.7 1.8,9.1 1.8,0; 0.1,0 3.5,0; 1.7,12.5 1.7,13.1"
  'j'  => "1,8.7 2.7,9.1 2.7,-1 ~2.7,-4.6 0.3,-4.2; 2.6,12.5 2.6,13.1"
  'k'  => "0,14.2 1.6,14.6 1.6,0; 6.8,9 1.6,4; 3.5,5.6 7.4,0; 0,0 3.2,0; 5.2,9 8.2,9; 5.8,0 8.8,0"
  'l'  => "0.1,14.2 1.8,14.6 1.8,0; 0.1,0 3.5,0"
  'm'  => "0,8.7 1.6,9.1 1.6,0; 1.6,6.6 ~3,9.1 4.7,9.1 ~6.9,9.1 6.9,6 6.9,0; 6.9,6.6 ~8.3,9.1 10,9.1 ~12.2,9.1 12.2,6 12.2,0; 0,0 3.1,0; 5.4,0 8.4,0; 10.7,0 13.8,0"
  'n'  => "0,8.7 1.6,9.1 1.6,0; 1.6,6.6 ~3.2,9.1 5,9.1 ~7.4,9.1 7.4,6 7.4,0; 0,0 3.2,0; 5.8,0 9,0"
  'o'  => "4.3,9.1 ~0.6,9.1 ~0.6,-0.1 ~8,-0.1 ~8,9.1 4.3,9.1"
  'p'  => "0,8.7 1.6,9.1 1.6,-4.4; 1.6,7 ~2.8,9.1 4.7,9.1 ~8.2,9.1 ~8.2,-0.1 4.5,-0.1 ~2.8,-0.1 1.6,1.4; 0,-4.4 3.5,-4.4"
  'q'  => "7.1,9 7.1,-4.4; 7.1,7.4 ~6,9.1 4.2,9.1 ~0.6,9.1 ~0.6,-0.1 4,-0.1 ~6,-0.1 7.1,2; 5.3,-4.4 8.5,-4.4"
  'r'  => "0,8.7 1.7,9.1 1.7,0; 1.7,6 ~3,9.1 4.7,9.1 ~5.8,9.1 6,7.9; 0,0 3.7,0"
  's'  => "5.7,6.8 ~5.5,9.1 3.2,9.1 ~0.9,9.1 ~0.9,5.6 3.3,4.7 ~6,3.7 ~6,-0.1 3.3,-0.1 ~0.9,-0.1 0.6,2.5"
  't'  => "1.9,11.8 1.9,2.2 ~1.9,-0.1 3.5,-0.1 ~4.6,-0.1 5.2,1; 0.1,9 5,9"
  'u'  => "0,9 1.6,9 1.6,3 ~1.6,-0.1 4,-0.1 ~5.8,-0.1 7.3,2.4; 5.7,9 7.3,9 7.3,0 8.9,0"
  'v'  => "1.2,9 4.4,0 7.6,9; 0,9 3,9; 6,9 8.8,9"
  'w'  => "1.2,9 3.8,0 6.4,8.6 9,0 11.6,9; 0,9 2.8,9; 10.1,9 12.8,9"
  'x'  => "1.4,9 7.2,0; 7,9 1.4,0; 0,9 3,9; 5.6,9 8.4,9; 0,0 2.8,0; 5.6,0 8.6,0"
  'y'  => "1.2,9 4.5,0; 7.6,9 4,-1.4 ~2.8,-5 0.8,-4.1; 0,9 3,9; 6,9 8.8,9"
  'z'  => "0.7,6.8 0.9,9 6.8,9 0.5,0 6.9,0 7.2,2.4"
  '0'  => "4.4,13.1 ~0.7,13.1 ~0.7,-0.1 ~8.1,-0.1 ~8.1,13.1 4.4,13.1"
  '1'  => "1,11.4 3.6,13 3.6,0; 1,0 6.2,0"
  '2'  => "1,10 ~1.4,13.1 4.3,13.1 ~7.6,13.1 7.6,9.6 ~7.6,6.6 0.7,0 7.6,0 8.1,2.4"
  '3'  => "1,11 ~2,13.1 4.2,13.1 ~7.2,13.1 ~7.2,7.6 3.4,7.1 ~7.8,7.1 ~7.8,-0.1 3.8,-0.1 ~1.6,-0.1 0.7,1.8"
  '4'  => "6.4,0 6.4,13 0.4,3.8 8.8,3.8"
  '5'  => "7.4,13 2,13 1.3,7.2 ~2.6,8.2 4.1,8.2 ~7.8,8.2 ~7.8,-0.1 3.8,-0.1 ~1.6,-0.1 0.7,1.8"
  '6'  => "7,13.1 ~0.8,12.4 0.8,4.8 ~0.8,-0.1 4.4,-0.1 ~8,-0.1 ~8,8 4.6,8 ~2.4,8 0.9,6"
  '7'  => "0.6,10.6 1,13 8,13 3.2,0"
  '8'  => "4.3,7 ~1.2,8.4 ~1.2,13.1 ~7.4,13.1 ~7.4,8.4 4.3,7 ~0.7,5.4 ~0.7,-0.1 ~7.9,-0.1 ~7.9,5.4 4.3,7"
  '9'  => "1.8,-0.1 ~8,0.6 8,8.2 ~8,13.1 4.4,13.1 ~0.8,13.1 ~0.8,5 4.2,5 ~6.4,5 7.9,7"
  '.'  => "1.4,0.1 1.3,0.9 1.7,0.1"
  ','  => "1.7,0.9 ~2,-1 0.8,-2.4"
  ':'  => "1.6,0.2 1.6,0.8; 1.6,7.6 1.6,8.2"
  '-'  => "0.6,4.8 4.6,4.8"
  '\'' => "1.7,14.2 ~2,12.3 0.8,10.9"
  '('  => "4.2,14.6 ~1,11.2 ~1,-0.2 4.2,-3.6"
  ')'  => "1,14.6 ~4.2,11.2 ~4.2,-0.2 1,-3.6"
  ' '  => "2.3,0"
  else => none
}
