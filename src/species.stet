// The kinds of trawler. `draft` is the depth in centimeters that each needs to float. No part of a
// hull is more than `reach` cells from its middle. `pace` is how many cells it walks in one step.
// A herd has up to `herd_size` boats, and a territory that reaches up to `territory` cells.
pub table Kind  | draft: Int | reach: Int | pace: F64 | herd_size: Int | territory: Int {
  skiff         | 20         | 4          | 0.80      | 5              | 420
  launch        | 140        | 5          | 0.75      | 4              | 560
  seiner        | 290        | 7          | 0.70      | 4              | 640
  side_trawler  | 460        | 8          | 0.65      | 3              | 640
  stern_trawler | 660        | 10         | 0.60      | 3              | 640
  mother_ship   | 900        | 14         | 0.45      | 3              | 640
}

// The color of a kind's hull and trail. The deeper that a kind lives, the darker its rust. A thin
// trail looks paler than the key, so each kind also differs in hue from the next.
pub table rust(kind: Kind) -> u32 {
  :skiff         => 0xd89e16
  :launch        => 0xe46614
  :seiner        => 0xc22e22
  :side_trawler  => 0x703e0c
  :stern_trawler => 0x60142c
  :mother_ship   => 0x28120c
}
