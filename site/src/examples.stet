// Element sets from years ago, chosen for how different their orbits are.
import ./tle/paste { Satellite }

pub table Example | label: Str {
  molniya         | "Molniya"
  station         | "Space station"
  vanguard        | "Vanguard 1"
  polar           | "Polar"
  gps             | "GPS"
  geostationary   | "Geostationary"
  falling         | "Falling rocket"
}

pub fn Example.text(self) -> Text {
  match self {
    :molniya => """
      MOLNIYA 2-14
      1 08195U 75081A   06176.33215444  .00000099  00000-0  11873-3 0   813
      2 08195  64.1586 279.0717 6877146 264.7651  20.2257  2.00491383225656
      """
    :station => """
      ISS (ZARYA)
      1 25544U 98067A   08264.51782528 -.00002182  00000-0 -11606-4 0  2927
      2 25544  51.6416 247.4627 0006703 130.5360 325.0288 15.72125391563537
      """
    :vanguard => """
      VANGUARD 1
      1 00005U 58002B   00179.78495062  .00000023  00000-0  28098-4 0  4753
      2 00005  34.2682 348.7242 1859667 331.7664  19.3264 10.82419157413667
      """
    :polar => """
      CBERS 2
      1 28057U 03049A   06177.78615833  .00000060  00000-0  35940-4 0  1836
      2 28057  98.4283 247.6961 0000884  88.1964 271.9322 14.35478080140550
      """
    :gps => """
      NAVSTAR 53
      1 28129U 03058A   06175.57071136 -.00000104  00000-0  10000-3 0   459
      2 28129  54.7298 324.8098 0048506 266.2640  93.1663  2.00562768 18443
      """
    :geostationary => """
      XM-3
      1 28626U 05008A   06176.46683397 -.00000205  00000-0  10000-3 0  2190
      2 28626   0.0019 286.9433 0000335  13.7918  55.6504  1.00270176  4891
      """
    :falling => """
      MINOTAUR R/B
      1 28872U 05037B   05333.02012661  .25992681  00000-0  24476-3 0  1534
      2 28872  96.4736 157.9986 0303955 244.0492 110.6523 16.46015938 10708
      """
  }
}

pub fn Example.satellite(self) -> Satellite {
  paste.decode(@text()) catch _ { panic("an example can't be read") }
}

test "every example is read, and passes its checks" (example: Example) {
  expect example.satellite().set.failed_checks() == []
}
