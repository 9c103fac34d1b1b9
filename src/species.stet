// The kinds of trawler. `draft` is the depth in centimeters that each needs to float. No part of a
// hull is more than `reach` cells from its middle. `pace` is how many cells it walks in one step.
pub table Kind  | draft: Int | reach: Int | pace: F64 {
  skiff         | 30         | 5          | 0.90
  launch        | 150        | 6          | 0.80
  seiner        | 300        | 8          | 0.70
  side_trawler  | 450        | 10         | 0.60
  stern_trawler | 650        | 12         | 0.50
  mother_ship   | 900        | 16         | 0.40
}
