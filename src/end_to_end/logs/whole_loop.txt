    0.0135 s  start  2.426 V
    2.3220 s  reset  1.599 V  after 2.3085 s
    2.4055 s  start  2.401 V
    2.6140 s  reset  1.599 V  after 0.2085 s
    2.7010 s  start  2.401 V
    2.8825 s  reset  1.599 V  after 0.1815 s
    2.9720 s  start  2.402 V
    3.1390 s  reset  1.599 V  after 0.1670 s
    3.2305 s  start  2.401 V
    3.3870 s  reset  1.599 V  after 0.1565 s
    3.4805 s  start  2.402 V
    3.6295 s  reset  1.599 V  after 0.1490 s
    3.7250 s  start  2.402 V
    3.8675 s  reset  1.599 V  after 0.1425 s
    3.9645 s  start  2.400 V
    4.1010 s  reset  1.599 V  after 0.1365 s
    4.2000 s  start  2.401 V
    4.3320 s  reset  1.598 V  after 0.1320 s
    4.4330 s  start  2.402 V
    4.5605 s  reset  1.599 V  after 0.1275 s
    4.6630 s  start  2.400 V
    4.7865 s  reset  1.599 V  after 0.1235 s
    4.8910 s  start  2.400 V
    5.0110 s  reset  1.599 V  after 0.1200 s
    5.1175 s  start  2.401 V
    5.2345 s  reset  1.599 V  after 0.1170 s
    5.3430 s  start  2.401 V
    5.4570 s  reset  1.599 V  after 0.1140 s
    5.5675 s  start  2.401 V
    5.6790 s  reset  1.598 V  after 0.1115 s
    5.7915 s  start  2.400 V
    5.9005 s  reset  1.598 V  after 0.1090 s
    6.0150 s  start  2.400 V
    6.1215 s  reset  1.599 V  after 0.1065 s
    6.2380 s  start  2.400 V
    6.3425 s  reset  1.598 V  after 0.1045 s
    6.4615 s  start  2.401 V
    6.5640 s  reset  1.599 V  after 0.1025 s
    6.6850 s  start  2.400 V
    6.7855 s  reset  1.599 V  after 0.1005 s
    6.9085 s  start  2.400 V
    7.0075 s  reset  1.598 V  after 0.0990 s
    7.1330 s  start  2.400 V
    7.2300 s  reset  1.599 V  after 0.0970 s
    7.3580 s  start  2.402 V
    7.4535 s  reset  1.599 V  after 0.0955 s
    7.5835 s  start  2.400 V
    7.6775 s  reset  1.599 V  after 0.0940 s
    7.8100 s  start  2.401 V
    7.9030 s  reset  1.597 V  after 0.0930 s
    8.0380 s  start  2.400 V
    8.1295 s  reset  1.598 V  after 0.0915 s
    8.2670 s  start  2.400 V
    8.3570 s  reset  1.599 V  after 0.0900 s
    8.4970 s  start  2.401 V
    8.5860 s  reset  1.598 V  after 0.0890 s
    8.7285 s  start  2.400 V
    8.8165 s  reset  1.597 V  after 0.0880 s
    8.9620 s  start  2.400 V
    9.0485 s  reset  1.599 V  after 0.0865 s
    9.1970 s  start  2.400 V
    9.2825 s  reset  1.598 V  after 0.0855 s
    9.4410 s  start  2.401 V
    9.5245 s  reset  1.598 V  after 0.0835 s
    9.6900 s  start  2.401 V
    9.7720 s  reset  1.598 V  after 0.0820 s
    9.9430 s  start  2.400 V
   10.0235 s  reset  1.599 V  after 0.0805 s
   10.1995 s  start  2.400 V
   10.2790 s  reset  1.599 V  after 0.0795 s
   10.4605 s  start  2.401 V
   10.5390 s  reset  1.599 V  after 0.0785 s
   10.7255 s  start  2.400 V
   10.8030 s  reset  1.599 V  after 0.0775 s
   10.9955 s  start  2.401 V
   11.0725 s  reset  1.597 V  after 0.0770 s
   11.2710 s  start  2.400 V
   11.3470 s  reset  1.597 V  after 0.0760 s
   11.5520 s  start  2.400 V
   11.6270 s  reset  1.598 V  after 0.0750 s
   11.8380 s  start  2.400 V
   11.9120 s  reset  1.599 V  after 0.0740 s
   12.1295 s  start  2.400 V
   12.2030 s  reset  1.597 V  after 0.0735 s
   12.4285 s  start  2.400 V
   12.5010 s  reset  1.599 V  after 0.0725 s
   12.7335 s  start  2.400 V
   12.8055 s  reset  1.598 V  after 0.0720 s
   13.0470 s  start  2.400 V
   13.1185 s  reset  1.596 V  after 0.0715 s
   13.3690 s  start  2.400 V
   13.4395 s  reset  1.599 V  after 0.0705 s
   13.6985 s  start  2.400 V
   13.7685 s  reset  1.598 V  after 0.0700 s
   14.0375 s  start  2.400 V
   14.1070 s  reset  1.597 V  after 0.0695 s
   14.3870 s  start  2.400 V
   14.4560 s  reset  1.596 V  after 0.0690 s
   14.7480 s  start  2.400 V
   14.8160 s  reset  1.599 V  after 0.0680 s
   15.1190 s  start  2.400 V
   15.1865 s  reset  1.599 V  after 0.0675 s
   15.5025 s  start  2.400 V
   15.5695 s  reset  1.598 V  after 0.0670 s
   15.9000 s  start  2.400 V
   15.9665 s  reset  1.598 V  after 0.0665 s
   16.3130 s  start  2.400 V
   16.3790 s  reset  1.598 V  after 0.0660 s
   16.7420 s  start  2.400 V
   16.8075 s  reset  1.598 V  after 0.0655 s
   17.1890 s  start  2.400 V
   17.2540 s  reset  1.598 V  after 0.0650 s
   17.6560 s  start  2.400 V
   17.7205 s  reset  1.599 V  after 0.0645 s
   18.1445 s  start  2.400 V
   18.2090 s  reset  1.595 V  after 0.0645 s
   18.6600 s  start  2.400 V
   18.7240 s  reset  1.596 V  after 0.0640 s
   19.2030 s  start  2.400 V
   19.2665 s  reset  1.597 V  after 0.0635 s
   19.7770 s  start  2.400 V
   19.8400 s  reset  1.598 V  after 0.0630 s
   20.3855 s  start  2.400 V
   20.4480 s  reset  1.599 V  after 0.0625 s
   21.0330 s  start  2.400 V
   21.0955 s  reset  1.596 V  after 0.0625 s
   21.7305 s  start  2.400 V
   21.7925 s  reset  1.598 V  after 0.0620 s
   22.4820 s  start  2.400 V
   22.5435 s  reset  1.599 V  after 0.0615 s
   23.2960 s  start  2.400 V
   23.3575 s  reset  1.597 V  after 0.0615 s
   24.1915 s  start  2.400 V
   24.2525 s  reset  1.599 V  after 0.0610 s
   25.1795 s  start  2.400 V
   25.2405 s  reset  1.596 V  after 0.0610 s
   26.2905 s  start  2.400 V
   26.3510 s  reset  1.598 V  after 0.0605 s
   27.5515 s  start  2.400 V
   27.6120 s  reset  1.596 V  after 0.0605 s
   29.0210 s  start  2.400 V
   29.0810 s  reset  1.599 V  after 0.0600 s
   30.7725 s  start  2.400 V
   30.8325 s  reset  1.596 V  after 0.0600 s
   32.9640 s  start  2.400 V
   33.0235 s  reset  1.599 V  after 0.0595 s
   35.8950 s  start  2.400 V
   35.9545 s  reset  1.597 V  after 0.0595 s
   40.5250 s  start  2.400 V
   40.5845 s  reset  1.595 V  after 0.0595 s
   43.5130 s  end    the battery is dead, after 75 resets

Charge, in picocoulombs
  drawn by chip               7,257,648,500
  drawn by speaker          180,352,901,000
  drawn by lamps            136,607,845,500
  drawn by motor                          0
  left in capacitor           4,924,228,541
  left in battery            30,857,376,459
  at the start              360,000,000,000
