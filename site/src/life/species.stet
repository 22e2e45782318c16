// Each shoal is of one species. They differ only in their looks, and in where they begin.
import ../rules/grades { Side }

// `length` is in the river's units, and `girth` and `fins` are shares of that.
pub table Species | title: Str     | singular: Str | length: F32 | girth: F32 | fins: F32 | bars: F32 {
  tetras          | "tetras"       | "tetra"       | 2.3         | 0.13       | 0.2       | 0
  pacus           | "pacus"        | "pacu"        | 3.0         | 0.2        | 0.27      | 0
  pencilfish      | "pencilfish"   | "pencilfish"  | 2.9         | 0.085      | 0.13      | 0
  headstanders    | "headstanders" | "headstander" | 3.1         | 0.125      | 0.19      | 5
  hatchetfish     | "hatchetfish"  | "hatchetfish" | 2.2         | 0.14       | 0.36      | 0
  piranhas        | "piranhas"     | "piranha"     | 2.7         | 0.18       | 0.24      | 0
  cichlids        | "cichlids"     | "cichlid"     | 2.6         | 0.165      | 0.3       | 3
  jaraquis        | "jaraquis"     | "jaraqui"     | 3.3         | 0.13       | 0.22      | 0
}

// Half of the shoals begin in each river.
pub fn Species.birthplace(self) -> Side {
  if Int(self) % 2 == 0 { :black } else { :brown }
}
