// The kinds of trawler. `draft` is the depth in centimeters that each needs to float. No part of a
// hull is more than `reach` cells from its middle. `pace` is how many cells it walks in one step.
// Herds of `herd_size` start out at least `territory` cells apart.
pub table Kind  | draft: Int | reach: Int | pace: F64 | herd_size: Int | territory: Int {
  skiff         | 30         | 5          | 0.90      | 6              | 380
  launch        | 150        | 6          | 0.80      | 5              | 480
  seiner        | 300        | 8          | 0.70      | 4              | 480
  side_trawler  | 450        | 10         | 0.60      | 4              | 560
  stern_trawler | 650        | 12         | 0.50      | 3              | 500
  mother_ship   | 900        | 16         | 0.40      | 3              | 500
}

// The color of a kind's hull and trail. The deeper that a kind lives, the darker its rust.
pub table rust(kind: Kind) -> u32 {
  :skiff         => 0xc06a1e
  :launch        => 0xb85a22
  :seiner        => 0xa64520
  :side_trawler  => 0x8e3520
  :stern_trawler => 0x722a20
  :mother_ship   => 0x522220
}
