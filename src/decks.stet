// Each kind's deck as a close view shows it, in the notation of outline.parse. The bow is at
// (100, 0), and the sides are at 36 and -36 amidships.
import ./outline { Outline }
import ./species { Kind }

// The parts are drawn in this order.
pub data Plan {
  holes: Outline,  // Open hatches, and where the plates have rusted through to the ribs.
  nets: Outline,
  houses: Outline,    // Roofs, benches and hatch covers.
  fittings: Outline,  // Funnels, windows, winches and the tops of masts.
  rigging: Outline,
  spars: Outline,
}

pub const plans: List<Plan> = Kind.all.map(kind => plan(kind))

// The darker that a kind's rust is, the more its deck is bleached, so that its lines can be seen.
pub table coats_of_bleach(kind: Kind) -> Int {
  :skiff or :launch or :seiner => 0
  :side_trawler                => 1
  :stern_trawler               => 2
  :mother_ship                 => 3
}

fn shape(notation: Str) -> Outline { outline.moved(outline.parse(notation), p => p / 100.0) }

fn plan(kind: Kind) -> Plan {
  match kind {
    :skiff => Plan {
      holes: shape(""),
      nets: shape(""),
      houses: shape("-62,-24 -46,-26 -46,26 -62,24 -62,-24; 14,-27 28,-26 28,26 14,27 14,-27"),
      fittings: shape("-96,-8 -76,-8 -76,8 -96,8"),
      rigging: shape("-78,0 -58,10; 60,0 96,0"),
      spars: shape("-38,15 50,10"),
    }
    :launch => Plan {
      holes: shape("30,-4 44,-14 54,-4 46,10 34,10 30,-4"),
      nets: shape(""),
      houses: shape(
        "-62,-16 -22,-16 -22,16 -62,16 -62,-16; -24,-21 2,-21 ~14,0 2,21 -24,21 -24,-21"
      ),
      fittings: shape(
        "-52,0 ~-52,-8 ~-36,-8 ~-36,8 ~-52,8 -52,0; -3,-14 1,-14 ~8,0 1,14 -3,14 ~3,0 -3,-14; 68,-4 76,-4 76,4 68,4"
      ),
      rigging: shape("-92,0 -12,0 96,0"),
      spars: shape("-12,-13 -12,13"),
    }
    :seiner => Plan {
      holes: shape("-36,-13 -14,-13 -14,13 -36,13 -36,-13"),
      nets: shape("-86,0 ~-88,-24 ~-58,-28 ~-40,-12 ~-48,6 ~-44,26 ~-84,24 -86,0"),
      houses: shape("4,-21 52,-17 56,0 52,17 4,21 4,-21; 20,-14 46,-12 49,0 46,12 20,14 20,-14"),
      fittings: shape("40,-9 44,-9 46,0 44,9 40,9; 8,-4 15,-4 15,4 8,4; 70,-5 77,-5 77,5 70,5"),
      rigging: shape("-4,0 97,0; -18,-33 -4,0 -18,33; -10,-33 -4,0 -10,33"),
      spars: shape("-4,0 -68,9; -4,-11 -4,11"),
    }
    :side_trawler => Plan {
      holes: shape("16,-11 34,-11 34,11 16,11 16,-11"),
      nets: shape("-14,24 ~10,17 ~36,20 50,17 ~44,29 ~10,31 -14,31 -14,24"),
      houses: shape(
        "-78,-16 -18,-20 -18,20 -78,16 -78,-16; -44,-15 -22,-15 -19,0 -22,15 -44,15 -44,-15; -8,-16 4,-16 4,14 -8,14 -8,-16"
      ),
      fittings: shape(
        "-70,0 ~-70,-8 ~-52,-8 ~-52,8 ~-70,8 -70,0; -27,-11 -24,-11 -22,0 -24,11 -27,11; -6,-11 2,-11 2,-4 -6,-4; -6,2 2,2 2,9 -6,9; 72,-5 79,-5 79,5 72,5"
      ),
      rigging: shape("-86,0 97,0; 34,-30 46,0 34,30; 56,-25 46,0 56,25; 62,-21 62,21"),
      spars: shape("46,0 6,-22; 46,-10 46,10; -86,-8 -86,8"),
    }
    :stern_trawler => Plan {
      holes: shape("-94,-9 -66,-9 -66,9 -94,9 -94,-9; -58,16 -46,13 -38,20 -44,27 -56,25 -58,16"),
      nets: shape("-68,-5 ~-56,-14 ~-42,-9 -30,-6 -30,6 ~-44,8 ~-58,11 -68,5 -68,-5"),
      houses: shape(
        "12,-26 58,-18 64,0 58,18 12,26 12,-26; 28,-17 52,-13 56,0 52,13 28,17 28,-17; -24,-12 -2,-12 -2,12 -24,12 -24,-12; -22,-24 ~-9,-34 6,-24 ~-9,-15 -22,-24; -22,24 ~-9,34 6,24 ~-9,15 -22,24"
      ),
      fittings: shape(
        "-21,0 ~-21,-7 ~-6,-7 ~-6,7 ~-21,7 -21,0; 48,-10 51,-10 53,0 51,10 48,10; 74,-5 80,-5 80,5 74,5; -30,-10 -26,-10 -26,10 -30,10"
      ),
      rigging: shape("-78,-20 38,0 -78,20; 38,0 97,0"),
      spars: shape("-78,-24 -78,24; -70,-26 -78,-20; -70,26 -78,20; 38,-10 38,10; 4,0 -46,-22"),
    }
    :mother_ship => Plan {
      holes: shape(
        "-42,-13 -28,-13 -28,13 -42,13 -42,-13; 58,-9 70,-8 70,8 58,9 58,-9; -16,19 -6,16 1,22 -5,29 -14,27 -16,19"
      ),
      nets: shape("-44,-22 ~-40,-32 ~-22,-31 ~-12,-24 ~-24,-18 ~-38,-17 -44,-22"),
      houses: shape(
        "-86,-17 -50,-24 -50,24 -86,17 -86,-17; -81,-11 -54,-14 -54,14 -81,11 -81,-11; -19,-12 -4,-12 -4,12 -19,12 -19,-12; 3,-20 40,-19 43,0 40,19 3,20 3,-20; 9,-14 37,-13 39,0 37,13 9,14 9,-14; 24,-24 33,-23 33,23 24,24 24,-24; 0,-27 ~11,-33 22,-27 ~11,-21 0,-27; 0,27 ~11,33 22,27 ~11,21 0,27"
      ),
      fittings: shape(
        "-77,0 ~-77,-7 ~-59,-7 ~-59,7 ~-77,7 -77,0; 30,-15 32,-15 32,-6 30,-6; 30,-4 32,-4 32,4 30,4; 30,6 32,6 32,15 30,15; 13,-8 18,-8 18,-3 13,-3; 13,3 18,3 18,8 13,8; 78,-6 82,-6 82,6 78,6"
      ),
      rigging: shape(
        "-56,0 98,0; -30,-33 -24,0 -30,33; 44,-28 51,0 44,28; -14,-12 -14,12; -9,-12 -9,12; -46,16 -24,0 -2,-22"
      ),
      spars: shape("-24,0 -46,16; -24,0 -2,-22; -24,-8 -24,8; 51,0 76,11; 51,-8 51,8"),
    }
  }
}
