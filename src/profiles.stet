// Each kind's portrait, in the notation of outline.parse. The bow is to the right, x is measured
// from amidships, and y runs up from the keel.
import ./species { Kind }

pub data Profile {
  hull: Str,
  plating: Str,  // Seams and ribs, drawn over the hull.
  houses: Str,   // Whatever stands on deck, and the rudder.
  windows: Str,
  holes: Str,  // Where the plates have rusted through to the ribs.
  spars: Str,
  rigging: Str,
  portholes: Str,  // Only their centers.
  waterline: F64,
}

pub fn profile(kind: Kind) -> Profile {
  match kind {
    :skiff => Profile {
      hull: "-66,27 ~0,16 72,36 ~64,6 44,0 -56,0 -66,27",
      plating: "-65,23 ~0,12 70,31; -62,16 ~0,7 66,21; -59,8 ~0,2 59,10",
      houses: "-78,28 -65,28 -64,38 ~-72,42 -78,36 -78,28; 14,23 34,25 33,32 15,31 14,23",
      windows: "",
      holes: "-26,14 -12,13 -10,8 -18,6 -27,9",
      spars: "-71,28 -71,4 -77,2; -65,35 -50,38; -34,21 -2,62; 70,35 73,43",
      rigging: "-2,62 ~6,40 22,32; 72,38 ~86,28 84,0; -2,62 -9,50 -4,47 -2,62",
      portholes: "",
      waterline: 7.0,
    }
    :launch => Profile {
      hull: "-82,30 ~0,22 88,46 ~80,8 58,0 -62,0 ~-66,12 -78,15 -82,30",
      plating: "-81,26 ~0,18 86,40; -66,12 ~10,8 79,20; -40,23 -40,0; -8,24 -8,0; 24,28 24,0; 54,33 52,0",
      houses: "-69,15 -69,1 -78,1 ~-81,8 -76,17; -14,27 -14,66 18,66 22,32 -14,27; -54,27 -54,44 -14,45 -14,27 -54,27; -18,66 23,66 21,70 -17,70 -18,66; -38,45 -40,64 -31,64 -29,45 -38,45",
      windows: "-9,50 -1,50 -1,61 -9,61; 4,50 15,50 14,61 4,61; -40,60 -31,60 -31,64 -40,64",
      holes: "28,21 42,23 44,14 36,10 29,13",
      spars: "6,70 5,100; -2,90 12,90; -78,30 -83,50; 76,42 76,50",
      rigging: "5,98 ~40,58 87,47; 5,98 ~-36,62 -83,50; 88,46 87,55 40,43 40,34; 64,39 64,49",
      portholes: "-45,36 -34,36 -23,37",
      waterline: 15.0,
    }
    :seiner => Profile {
      hull: "-98,34 ~0,26 102,54 ~92,10 70,0 -76,0 ~-80,16 -94,19 -98,34",
      plating: "-97,29 ~0,21 99,47; -82,15 ~10,10 90,24; -56,26 -56,0; -26,26 -26,0; 4,29 4,0; 34,33 34,0; 64,39 62,0",
      houses: "-84,19 -84,1 -94,1 ~-98,10 -92,21; 4,35 4,58 58,60 60,44 4,35; 18,59 18,81 50,81 54,60 18,59; 14,81 55,81 53,85 15,85 14,81; -92,34 ~-88,52 -70,48 ~-52,54 -46,32 -92,34",
      windows: "23,67 30,67 30,76 23,76; 33,67 40,67 40,76 33,76; 43,67 50,67 48,76 43,76; 9,38 16,39 16,54 9,54",
      holes: "-50,20 -32,21 -30,11 -40,7 -51,11",
      spars: "-4,34 -4,128; -14,110 6,110; -4,46 -72,98; 34,85 34,98",
      rigging: "-4,126 ~46,84 101,55; -4,122 -72,98; -4,110 -22,33; -4,110 -16,33; -72,98 ~-74,70 -84,46; -72,98 ~-70,70 -70,48; -72,98 ~-66,70 -56,46; -75,76 -67,76; -78,64 -64,64; -81,55 -61,55; -86,38 ~-70,46 -52,36",
      portholes: "28,50 39,51 50,52 80,39",
      waterline: 20.0,
    }
    :side_trawler => Profile {
      hull: "-110,40 ~-20,26 62,41 64,49 114,58 ~102,12 80,0 -84,0 ~-88,18 -102,22 ~-112,28 -110,40",
      plating: "-109,34 ~-20,21 62,35 110,49; -90,16 ~10,10 100,25; -60,28 -60,0; -30,28 -30,0; 0,28 0,0; 30,31 30,0; 62,35 62,0",
      houses: "-93,22 -93,1 -104,1 ~-108,12 -101,24; -88,37 -88,56 -18,56 -18,33 -88,37; -50,56 -50,80 -22,80 -19,56 -50,56; -54,80 -17,80 -19,84 -53,84 -54,80; -74,56 -77,88 -62,88 -59,56 -74,56; 4,34 4,42 26,44 26,36 4,34",
      windows: "-45,67 -39,67 -39,75 -45,75; -36,67 -30,67 -30,75 -36,75; -27,67 -22,67 -23,75 -27,75; -76,78 -61,78 -62,84 -77,84",
      holes: "6,22 24,24 27,12 16,7 5,12",
      spars: "50,39 48,130; 40,112 57,112; 49,50 0,82; -94,38 -96,108; 30,37 ~32,66 42,39",
      rigging: "48,128 113,58; 48,128 ~-24,104 -96,106; 48,112 0,82 0,56; 48,112 36,38; 48,112 61,42; -96,106 -109,40; 66,50 66,57 113,66 114,58; 82,52 82,60; 98,55 98,63",
      portholes: "-79,47 -66,46 -53,46 -40,45 -27,45 76,45 90,47",
      waterline: 24.0,
    }
    :stern_trawler => Profile {
      hull: "-120,22 -104,42 6,42 12,54 ~70,55 122,64 ~108,14 90,0 -90,0 ~-96,16 -118,16 -120,22",
      plating: "-108,36 10,36 ~70,38 113,45; -96,17 ~20,14 104,22; -76,42 -76,0; -46,42 -46,0; -16,42 -16,0; 14,54 14,0; 44,55 44,0; 74,57 74,0",
      houses: "-101,18 -101,1 -112,1 ~-116,9 -111,18; 18,54 18,72 78,73 81,58 18,54; 32,72 32,92 70,92 75,73 32,72; 28,92 76,92 74,96 29,96 28,92; -24,42 -27,82 -11,82 -6,42 -24,42; -62,42 -62,52 -38,52 -38,42 -62,42",
      windows: "37,80 43,80 43,88 37,88; 46,80 52,80 52,88 46,88; 55,80 61,80 61,88 55,88; 64,80 70,80 68,88 64,88; -26,73 -10,73 -11,79 -27,79",
      holes: "-70,29 -52,30 -50,16 -60,10 -72,18",
      spars: "-100,42 -108,98 -96,98 -84,42; -104,72 -91,72; 50,96 48,132; 40,118 58,118; 4,42 4,104; 4,56 -58,92",
      rigging: "48,130 121,65; 48,130 ~-30,100 -102,98; 4,102 -58,92 -58,64; -107,96 ~-124,60 -119,24; -100,42 -91,72 -108,98; -84,42 -104,72 -96,98; 84,58 84,65 121,72 122,64; 102,61 102,68",
      portholes: "27,64 39,64 51,65 63,65 24,46 36,46 56,47 86,49 98,51",
      waterline: 28.0,
    }
    :mother_ship => Profile {
      hull: "-130,56 -62,54 -60,47 76,48 80,58 134,66 ~120,16 104,0 -102,0 ~-106,22 -120,28 ~-132,36 -130,56",
      plating: "-129,42 ~0,36 125,47; -108,20 ~10,16 116,24; -84,54 -84,0; -56,47 -56,0; -28,47 -28,0; 0,47 0,0; 28,47 28,0; 56,48 56,0; 84,58 84,0",
      houses: "-110,28 -110,1 -122,1 ~-127,16 -119,30; -122,56 -122,70 -64,70 -64,54 -122,56; -114,70 -114,83 -68,83 -68,70 -114,70; -101,83 -105,116 -86,116 -81,83 -101,83; 0,47 0,64 50,64 50,48 0,47; 5,64 5,79 47,79 47,64 5,64; 12,79 12,95 42,95 45,79 12,79; 8,95 47,95 45,99 9,99 8,95",
      windows: "16,85 21,85 21,91 16,91; 24,85 29,85 29,91 24,91; 32,85 40,85 39,91 32,91; -104,104 -84,104 -85,111 -104,111",
      holes: "-22,30 -4,32 2,18 -10,9 -24,16; 60,26 74,28 76,16 63,13",
      spars: "-32,47 -32,132; -40,116 -24,116; -32,56 -62,100; -32,56 -4,100; 72,48 72,138; 64,120 80,120; 72,64 108,102; 26,99 26,116",
      rigging: "72,136 133,66; 72,136 ~20,122 -32,130; -32,130 ~-60,116 -88,116; -32,116 -62,100 -62,84; -32,116 -4,100 -4,76; 72,120 108,102 108,82; 72,120 58,48; -32,116 -44,47; -32,116 -20,47",
      portholes: "-114,63 -103,63 -92,62 -81,62 -71,62 -106,77 -91,77 -76,77 8,56 19,56 30,56 41,56 14,72 26,72 38,72 -118,49 -106,48 -94,48 -72,47 94,52 106,54",
      waterline: 35.0,
    }
  }
}
