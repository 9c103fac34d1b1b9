// The kinds of trawler. `draft` is the depth in centimeters that each needs to float. No part of a
// hull is more than `reach` cells from its middle. `pace` is how many cells it walks in one step.
// Herds of `herd_size` start out at least `territory` cells apart.
pub table Kind  | draft: Int | reach: Int | pace: F64 | herd_size: Int | territory: Int {
  skiff         | 30         | 5          | 0.90      | 6              | 380
  launch        | 150        | 6          | 0.80      | 5              | 480
  seiner        | 300        | 8          | 0.70      | 4              | 480
  side_trawler  | 450        | 10         | 0.60      | 4              | 560
  stern_trawler | 650        | 12         | 0.50      | 3              | 500
  mother_ship   | 900        | 16         | 0.40      | 3              | 500
}
