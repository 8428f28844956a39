#!/bin/sh
# Prints the example's fridge with a whole catalogue of parts, for a total of $1 dB.
# Each curve gets 40 points, spaced evenly in the logarithm of the temperature.
awk -v total="$1" '
function curve(key, unit, knots,    k, n, i, at, kelvin, share, value) {
  n = split(knots, k, " ")
  at = 1
  for (i = 0; i < 40; i++) {
    kelvin = k[1] * (k[n - 1] / k[1]) ^ (i / 39)
    while (at + 3 < n && kelvin > k[at + 2]) at += 2
    if (unit == "W") {
      share = (kelvin ^ 2 - k[at] ^ 2) / (k[at + 2] ^ 2 - k[at] ^ 2)
      value = k[at + 1] + share * (k[at + 3] - k[at + 1])
    } else {
      share = log(kelvin / k[at]) / log(k[at + 2] / k[at])
      value = k[at + 1] * (k[at + 3] / k[at + 1]) ^ share
    }
    printf "  %s %.6gK %.6g%s\n", key, kelvin, value, unit
  }
}
function cable(name, area, knots) {
  print "cable " name "\n  area " area
  curve("conductivity", "", knots)
}
function plate(name, span, cables, load, limit, knots) {
  print "plate " name "\n  length " span "\n  cables " cables "\n  load " load "\n  limit " limit
  print "  attenuators 0 1 2 3 4 5 6 7 8 9 10 12 13 15 20 25 30"
  curve("cooling", "W", knots)
}
BEGIN {
  print "room 295K\nlines 100\nsignal -11dBm\nfrequency 6GHz\nattenuation " total "dB\nnoise 0.002"
  steel = "0.005 0.0003 0.1 0.006 1 0.07 4 0.27 10 0.9 20 2.2 50 5.8 100 9.2 200 12.6 300 15.3"
  alloy = "0.005 0.0004 0.1 0.009 1 0.15 4 0.9 10 3 20 7 50 15 100 20 300 28"
  cable("stainless", "1.8mm2", steel)
  cable("thin-stainless", "0.5mm2", steel)
  cable("cupronickel", "1.8mm2", alloy)
  cable("thin-cupronickel", "0.5mm2", alloy)
  cable("NbTi", "1.8mm2", "0.005 0.0000004 0.1 0.00015 0.3 0.0014 1 0.015 4 0.2 10 0.7")
  warm = "stainless thin-stainless cupronickel thin-cupronickel"
  cold = "stainless thin-stainless cupronickel NbTi"
  plate("50K", "200mm", warm, "8W", "45K", "30 0 35 12 45 30 60 50")
  plate("4K", "290mm", warm, "300mW", "4.2K", "2.5 0 3 0.4 4.2 1.5 6 3.2")
  plate("still", "250mm", cold, "12mW", "1.2K", "0.6 0 0.9 0.014 1.2 0.04 1.5 0.08")
  plate("cold", "170mm", cold, "20uW", "140mK", "0.06 0 0.08 35e-6 0.1 80e-6 0.14 200e-6 0.2 450e-6")
  plate("mixing", "140mm", cold, "1uW", "20mK", "0.007 0 0.01 2.8e-6 0.02 19e-6 0.05 130e-6")
}'
