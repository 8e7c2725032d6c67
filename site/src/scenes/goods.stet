// How each product looks. The origin is the middle of its base, so everything above it is negative.
// Marks are clipped to the silhouette, and may run past it.
import ../rules/product { BuiltIn }
import ./paint { Color, Mark, block, cream, gleam, hsl, oval, shade, shape, word }

pub fn silhouette(product: BuiltIn) -> List<(Int, Int)> {
  match product {
    :bottle =>
      mirrored([(11, -190), (11, -150), (16, -136), (26, -122), (29, -108), (29, -7), (23, 0)])
    :can => mirrored([(25, -92), (30, -83), (30, -7), (25, 0)])
    :jar => mirrored([(32, -96), (32, -79), (40, -68), (40, -9), (32, 0)])
    :box => [(-60, -170), (-44, -182), (64, -182), (64, -11), (48, 0), (-60, 0)]
    :carton => mirrored([(32, -168), (32, -156), (39, -126), (39, 0)])
    :bag => mirrored([(54, -146), (50, -128), (57, -96), (58, -54), (50, -18), (54, 0)])
    :apple => mirrored([(3, -57), (15, -62), (27, -56), (34, -41), (32, -22), (23, -6), (11, 0)])
    :banana => [
      (-68, -52), (-60, -55), (-50, -38), (-26, -28), (6, -26), (38, -32), (62, -46), (67, -39),
      (52, -17), (28, -4), (0, 0), (-30, -4), (-52, -17), (-60, -34),
    ]
    :baguette =>
      mirrored([(70, -40), (116, -37), (133, -30), (139, -19), (134, -8), (116, -2), (70, 0)])
    :own(_) => panic("it isn't built in")
  }
}

// A whole silhouette, from its right half.
fn mirrored(half: List<(Int, Int)>) -> List<(Int, Int)> {
  half + half.reversed().map(((x, y)) => (-x, y))
}

// `hue` is the color of the packaging.
pub fn marks(product: BuiltIn, hue: Int) -> List<Mark> {
  match product {
    :bottle => bottle(hue) + roundness(29)
    :can => can(hue) + roundness(30)
    :jar => jar(hue) + roundness(40)
    :box => box(hue)
    :carton => carton(hue)
    :bag => bag(hue)
    :apple => apple(if hue % 2 == 0 { 2 } else { 82 })
    :banana => banana()
    :baguette => baguette()
    :own(_) => panic("it isn't built in")
  }
}

// A stripe across the whole product.
fn band(top: Int, bottom: Int, color: Color) -> Mark { block(-150, top, 150, bottom, color) }

fn all_over(color: Color) -> Mark { band(-200, 10, color) }

fn roundness(radius: Int) -> List<Mark> {
  [
    block(5 - radius, -200, 11 - radius, 10, gleam(0.25)),
    block(radius - 9, -200, 150, 10, shade(0.14)),
  ]
}

fn brand(hue: Int, names: List<Str>) -> Text { names[hue % names.size] }

fn bottle(hue: Int) -> List<Mark> {
  [
    all_over(hsl(hue, 55, 34)),
    block(-7, -174, -3, -142, gleam(0.3)),
    band(-200, -173, hsl(44, 75, 58)),
    band(-96, -28, cream),
    oval(0, -73, 12, 12, hsl(hue, 65, 50)),
    word(brand(hue, ["FIZZ", "SODA", "TONIC"]), -40, 13, hsl(hue, 55, 24)),
  ]
}

fn can(hue: Int) -> List<Mark> {
  [
    all_over(hsl(210, 10, 76)),
    band(-82, -8, hsl(hue, 68, 47)),
    shape("M-35 -36Q-15 -52 0 -38T35 -40V-22Q15 -10 0 -24T-35 -20Z", cream),
    word(brand(hue, ["SOUP", "PEAS", "CORN"]), -56, 15, cream),
  ]
}

fn jar(hue: Int) -> List<Mark> {
  [
    all_over(hsl(hue, 62, 40)),
    band(-100, -79, cream),
    shape("M-27 -99" + "h8v20h-8Zm15 0".repeat(4), hsl(hue, 65, 55)),
    oval(0, -38, 28, 20, cream),
    word(brand(hue, ["JAM", "DIP", "MISO"]), -32, 16, hsl(hue, 60, 28)),
  ]
}

fn box(hue: Int) -> List<Mark> {
  [
    all_over(hsl(hue, 66, 56)),
    band(-152, -112, hsl(hue, 58, 30)),
    word(brand(hue, ["OATS", "BRAN", "POPS"]), -122, 26, cream),
    oval(-6, -58, 42, 42, gleam(0.25)),
    oval(-6, -62, 30, 15, hsl(36, 80, 56)),
    shape("M-42 -60H30Q28 -26 -6 -26T-42 -60Z", cream),
    shape("M48 -170L72 -188V10H48Z", shade(0.28)),
    shape("M-70 -170H48L72 -188H-70Z", gleam(0.35)),
  ]
}

fn carton(hue: Int) -> List<Mark> {
  [
    all_over(hsl(hue, 35, 95)),
    band(-200, -156, hsl(hue, 58, 42)),
    band(-156, -126, hsl(hue, 55, 72)),
    oval(0, -141, 10, 8, cream),
    shape("M-45 -62Q-20 -80 0 -64T45 -66V10H-45Z", hsl(hue, 62, 50)),
    shape("M0 -52Q22 -20 0 -18Q-22 -20 0 -52Z", cream),
    word(brand(hue, ["MILK", "SOYA", "JUICE"]), -92, 20, hsl(hue, 58, 32)),
  ]
}

fn bag(hue: Int) -> List<Mark> {
  [
    all_over(hsl(hue, 66, 36)),
    band(-132, -14, hsl(hue, 74, 52)),
    oval(0, -94, 45, 22, cream),
    word(brand(hue, ["CHIPS", "NUTS", "PUFFS"]), -87, 20, hsl(hue, 66, 28)),
    oval(-14, -46, 20, 14, hsl(40, 85, 62)),
    oval(14, -40, 20, 14, hsl(47, 92, 72)),
    shape("M40 -132Q54 -72 40 -14H70V-132Z", shade(0.14)),
  ]
}

fn apple(hue: Int) -> List<Mark> {
  [
    all_over(hsl(hue, 64, 38)),
    oval(-6, -37, 32, 31, hsl(hue, 70, 49)),
    oval(-17, -41, 5, 9, gleam(0.45)),
    oval(0, -56, 9, 6, shade(0.3)),
    block(-2, -62, 2, -51, hsl(25, 50, 22)),
  ]
}

fn banana() -> List<Mark> {
  [
    all_over(hsl(50, 92, 62)),
    shape("M-64 -42Q-40 -10 4 -12Q44 -14 70 -46V10H-64Z", hsl(44, 86, 52)),
    oval(-65, -53, 8, 8, hsl(60, 40, 28)),
    oval(66, -43, 6, 6, hsl(30, 45, 22)),
  ]
}

fn baguette() -> List<Mark> {
  [
    all_over(hsl(32, 70, 57)),
    band(-10, 10, hsl(28, 62, 45)),
    shape("M-108 -17" + "q12 -18 36 -17q-12 18 -36 17Zm45 0".repeat(5), hsl(42, 80, 84)),
  ]
}
