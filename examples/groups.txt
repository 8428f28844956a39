# The refrigerator in fridge.txt, with flux and pump lines beside its 48 drive lines.
# The numbers are plausible, but they're only an illustration. Use your own measurements.

room 295K

# These settings, and the plates' own lists, are the first group's.
name drive
lines 48
signal -8dBm  # the average power that enters each line
frequency 6GHz
attenuation 60dB
noise 0.01  # the most thermal photons that may reach the device

group flux
  lines 24
  signal -20dBm
  frequency 500MHz
  attenuation 20dB
  noise 400
  cables still NbTi  # in place of that plate's list, for this group alone
  cables cold NbTi
  cables mixing NbTi
  attenuators cold 0
  attenuators mixing 0

group pump
  lines 12
  signal -3dBm
  frequency 8GHz
  attenuation 50dB
  noise 0.05
  cables cold NbTi
  attenuators 4K 17 20 30

cable stainless
  area 1.8mm2
  conductivity 5mK 0.0003  # in W/(m K)
  conductivity 100mK 0.006
  conductivity 1K 0.07
  conductivity 4K 0.27
  conductivity 10K 0.9
  conductivity 20K 2.2
  conductivity 50K 5.8
  conductivity 100K 9.2
  conductivity 200K 12.6
  conductivity 300K 15.3

cable cupronickel
  area 1.8mm2
  conductivity 5mK 0.0004
  conductivity 100mK 0.009
  conductivity 1K 0.15
  conductivity 4K 0.9
  conductivity 10K 3
  conductivity 20K 7
  conductivity 50K 15
  conductivity 100K 20
  conductivity 300K 28

cable NbTi
  area 1.8mm2
  conductivity 5mK 0.0000004
  conductivity 100mK 0.00015
  conductivity 300mK 0.0014
  conductivity 1K 0.015
  conductivity 4K 0.2
  conductivity 10K 0.7

plate 50K
  length 200mm  # of the cables that come down to this plate
  cables stainless cupronickel
  attenuators 0 3 6 10 20
  load 8W  # from everything but these lines
  limit 45K
  cooling 30K 0W
  cooling 35K 12W
  cooling 45K 30W
  cooling 60K 50W

plate 4K
  length 290mm
  cables stainless cupronickel
  attenuators 0 3 6 10 20 30
  load 300mW
  limit 4.2K
  cooling 2.5K 0W
  cooling 3K 400mW
  cooling 4.2K 1.5W
  cooling 6K 3.2W

plate still
  length 250mm
  cables stainless cupronickel NbTi
  attenuators 0 1 2 3 4 6 7 10 20
  load 12mW
  limit 1.2K
  cooling 600mK 0W
  cooling 900mK 14mW
  cooling 1.2K 40mW
  cooling 1.5K 80mW

plate cold
  length 170mm
  cables stainless cupronickel NbTi
  attenuators 0 3 6 10 13 20 30
  load 20uW
  limit 140mK
  cooling 60mK 0W
  cooling 80mK 35uW
  cooling 100mK 80uW
  cooling 140mK 200uW
  cooling 200mK 450uW

plate mixing
  length 140mm
  cables stainless NbTi
  attenuators 0 10 20 23 30 40
  load 1uW
  limit 20mK
  cooling 7mK 0W
  cooling 10mK 2.8uW
  cooling 15mK 9.5uW
  cooling 20mK 19uW
  cooling 30mK 46uW
  cooling 50mK 130uW
