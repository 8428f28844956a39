#!/bin/sh
# Runs the built program, $PROGRAM, on fridges that have billions of plans and are hard to bound.
set -eu
example=$(dirname "$0")/../examples/groups.txt

# Solving the plans one by one would take minutes of the processor's time.
quickly() { (ulimit -t 10; "$PROGRAM" "$@"); }

none_acceptable() {
  code=0
  quickly "$@" || code=$?
  [ "$code" = 1 ]
}

# The top plate's curve begins with a nearly flat stretch.
awk '/cooling 30K 0W/ { print "cooling 25K 0W"; $0 = "cooling 30K 1uW" } 1' "$example" > flat

cat > expected <<END
Tried 2,216,332,800 plans for 84 lines in 3 groups:
    167,996,312  acceptable
  1,053,077,823  over the noise limit on drive
     49,843,300  over the noise limit on flux
    280,482,217  over the noise limit on pump
     66,757,475  over the temperature limit at cold
    367,994,880  warmer than the cooling curve at cold
    224,374,713  over the temperature limit at mixing
      5,806,080  warmer than the cooling curve at mixing

Plan 1: 1.328e-3 photons of noise, 92% of the tightest heat budget
  plate   drive      dB  flux       dB  pump       dB  settles at  net heat  budget  main heat sources
  50K     stainless   0  stainless  10  stainless   6     34.22 K   10.13 W     34%  fixed load 79%, drive cables from above 12%, flux cables from above 6%
  4K      stainless  10  stainless  10  stainless  20     2.926 K  341.0 mW     23%  fixed load 88%, drive cables from above 5%
  still   NbTi        7  NbTi        0  NbTi        4    872.2 mK  12.70 mW     32%  fixed load 94%
  cold    NbTi       13  NbTi        0  NbTi        0    129.2 mK  167.5 uW     84%  drive attenuators 86%, fixed load 12%
  mixing  stainless  30  NbTi        0  stainless  20    19.16 mK  17.41 uW     92%  drive attenuators 44%, pump attenuators 34%, flux delivered signal 14%, fixed load 6%
  drive: 1.328e-3 photons. 9 more lines would fit. With 58 lines, it's over the temperature limit at mixing.
  flux: 3.605e2 photons. 15 more lines would fit. With 40 lines, it's over the temperature limit at mixing.
  pump: 4.932e-2 photons. 3 more lines would fit. With 16 lines, it's over the temperature limit at mixing.
END
quickly flat -n 1 | cmp - expected

cat > expected <<END
Tried 2,216,332,800 plans for 84 lines in 3 groups:
              0  acceptable
  2,216,332,800  not settled
END
none_acceptable flat --sweeps 0 > report
cmp report expected
none_acceptable flat --sweeps 0 --csv > listed
[ "$(wc -l < listed)" -eq 1 ]

# Output lines come first. They have no attenuation, so every plan has the same noise.
{
  printf 'name out\nlines 8\nsignal 0W\nfrequency 6GHz\nattenuation 0dB\n'
  sed '/^name drive/,/^noise/d' "$example"
  sed -n 's/^name drive/group drive/; /^group drive/,/^noise/p' "$example"
} > outputs
awk '1
/^group (flux|pump)/ { print "cables 50K stainless\ncables 4K stainless" }
/^group pump/ { print "cables still NbTi\ncables mixing NbTi" }' outputs > fewer

cat > expected <<END
Tried 1,662,249,600 plans for 92 lines in 4 groups:
  123,169,624  acceptable
  115,770,001  over the noise limit on flux
  591,376,084  over the noise limit on pump
  327,298,992  over the noise limit on drive
   56,299,433  over the temperature limit at cold
  275,996,160  warmer than the cooling curve at cold
  167,984,746  over the temperature limit at mixing
    4,354,560  warmer than the cooling curve at mixing

Plan 1: 1.024e3 photons of noise, 34% of the tightest heat budget
  plate   out          dB  flux       dB  pump       dB  drive        dB  settles at  net heat  budget  main heat sources
  50K     stainless     0  stainless   0  stainless   0  stainless     0     34.29 K   10.29 W     34%  fixed load 77%, drive cables from above 12%, flux cables from above 6%
  4K      cupronickel   0  stainless   0  stainless  17  cupronickel  10     2.990 K  392.4 mW     26%  fixed load 76%, drive cables from above 14%
  still   cupronickel   0  NbTi       20  NbTi       10  cupronickel  20    888.2 mK  13.45 mW     34%  fixed load 89%, drive attenuators 6%
  cold    stainless     0  NbTi        0  NbTi       13  stainless    10    89.18 mK  55.66 uW     28%  fixed load 36%, drive cables from above 24%, pump attenuators 20%, drive attenuators 12%
  mixing  stainless     0  NbTi        0  NbTi       10  stainless    20    11.59 mK  4.934 uW     26%  flux delivered signal 49%, fixed load 20%, drive attenuators 15%, pump attenuators 11%
  out: 1.024e3 photons. 453 more lines would fit. With 462 lines, it's over the temperature limit at cold.
  flux: 1.591e2 photons. 140 more lines would fit. With 165 lines, it's over the temperature limit at mixing.
  pump: 2.091e-2 photons. 144 more lines would fit. With 157 lines, it's over the temperature limit at cold.
  drive: 4.069e-3 photons. 295 more lines would fit. With 344 lines, it's over the temperature limit at cold.
END
quickly fewer -n 1 | cmp - expected

# The flux lines may be copper on their last span, which couples the last two plates strongly.
sed 's/cables mixing NbTi/& copper/' "$example" > copper
cat >> copper <<END
cable copper
  area 1.8mm2
  conductivity 5mK 0.8
  conductivity 4K 640
  conductivity 20K 2400
  conductivity 50K 1000
  conductivity 100K 460
  conductivity 300K 400
END
awk '1; /^group pump/ { print "cables 50K stainless\ncables 4K stainless" }' copper > fewer

cat > expected <<END
Tried 1,108,166,400 plans for 84 lines in 3 groups:
   42,105,864  acceptable
  263,234,043  over the noise limit on drive
   12,464,438  over the noise limit on flux
   70,045,973  over the noise limit on pump
   16,688,954  over the temperature limit at cold
  121,271,040  warmer than the cooling curve at cold
  251,162,936  colder than the cooling curve at cold
  206,846,131  over the temperature limit at mixing
  124,347,021  warmer than the cooling curve at mixing

Plan 1: 1.328e-3 photons of noise, 92% of the tightest heat budget
  plate   drive      dB  flux       dB  pump       dB  settles at  net heat  budget  main heat sources
  50K     stainless   0  stainless  10  stainless   6     34.22 K   10.13 W     34%  fixed load 79%, drive cables from above 12%, flux cables from above 6%
  4K      stainless  10  stainless  10  stainless  20     2.926 K  341.0 mW     23%  fixed load 88%, drive cables from above 5%
  still   NbTi        7  NbTi        0  NbTi        4    872.2 mK  12.70 mW     32%  fixed load 94%
  cold    NbTi       13  NbTi        0  NbTi        0    129.2 mK  167.5 uW     84%  drive attenuators 86%, fixed load 12%
  mixing  stainless  30  NbTi        0  stainless  20    19.16 mK  17.41 uW     92%  drive attenuators 44%, pump attenuators 34%, flux delivered signal 14%, fixed load 6%
  drive: 1.328e-3 photons. 9 more lines would fit. With 58 lines, it's over the temperature limit at mixing.
  flux: 3.605e2 photons. 15 more lines would fit. With 40 lines, it's over the temperature limit at mixing.
  pump: 4.932e-2 photons. 3 more lines would fit. With 16 lines, it's over the temperature limit at mixing.
END
quickly fewer -n 1 | cmp - expected
quickly copper > report
grep -qx '  *167,996,312  acceptable' report

# Other thicknesses, and the spans above.
for choice in mixing:0.5 mixing:5 cold:0.03 cold:1.8 still:1.8; do
  sed -e 's/NbTi copper/NbTi/' \
    -e "/^group flux/,/^$/s/cables ${choice%:*} NbTi/& copper/" \
    -e "/^cable copper/,\$s/1.8mm2/${choice#*:}mm2/" copper > other
  quickly other | grep -q '^Tried 4,432,665,600 plans'
done
