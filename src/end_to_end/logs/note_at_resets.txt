    0.0135 s  start  2.443 V
   36.5445 s  reset  1.599 V  after 36.5310 s
   36.6255 s  start  2.402 V
   36.9340 s  reset  1.599 V  after 0.3085 s
   37.0160 s  start  2.403 V
   37.2835 s  reset  1.599 V  after 0.2675 s
   37.3660 s  start  2.401 V
   37.6095 s  reset  1.599 V  after 0.2435 s
   37.6930 s  start  2.402 V
   37.9195 s  reset  1.599 V  after 0.2265 s
   38.0035 s  start  2.400 V
   38.2170 s  reset  1.599 V  after 0.2135 s
   38.3020 s  start  2.402 V
   38.5055 s  reset  1.599 V  after 0.2035 s
   38.5910 s  start  2.400 V
   38.7855 s  reset  1.599 V  after 0.1945 s
   38.8720 s  start  2.401 V
   39.0590 s  reset  1.599 V  after 0.1870 s
   39.1460 s  start  2.400 V
   39.3265 s  reset  1.599 V  after 0.1805 s
   39.4145 s  start  2.401 V
   39.5890 s  reset  1.599 V  after 0.1745 s
   39.6780 s  start  2.403 V
   39.8475 s  reset  1.599 V  after 0.1695 s
   39.9370 s  start  2.401 V
   40.1020 s  reset  1.599 V  after 0.1650 s
   40.1925 s  start  2.402 V
   40.3535 s  reset  1.599 V  after 0.1610 s
   40.4445 s  start  2.400 V
   40.6015 s  reset  1.599 V  after 0.1570 s
   40.6935 s  start  2.401 V
   40.8470 s  reset  1.599 V  after 0.1535 s
   40.9395 s  start  2.400 V
   41.0895 s  reset  1.599 V  after 0.1500 s
   41.1830 s  start  2.401 V
   41.3300 s  reset  1.599 V  after 0.1470 s
   41.4240 s  start  2.400 V
   41.5680 s  reset  1.599 V  after 0.1440 s
   41.6630 s  start  2.401 V
   41.8045 s  reset  1.599 V  after 0.1415 s
   41.9005 s  start  2.402 V
   42.0400 s  reset  1.599 V  after 0.1395 s
   42.1365 s  start  2.400 V
   42.2735 s  reset  1.599 V  after 0.1370 s
   42.3710 s  start  2.402 V
   42.5060 s  reset  1.599 V  after 0.1350 s
   42.6040 s  start  2.400 V
   42.7365 s  reset  1.599 V  after 0.1325 s
   42.8355 s  start  2.402 V
   42.9665 s  reset  1.599 V  after 0.1310 s
   43.0660 s  start  2.400 V
   43.1950 s  reset  1.599 V  after 0.1290 s
   43.2955 s  start  2.401 V
   43.4230 s  reset  1.598 V  after 0.1275 s
   43.5245 s  start  2.402 V
   43.6500 s  reset  1.599 V  after 0.1255 s
   43.7520 s  start  2.401 V
   43.8760 s  reset  1.599 V  after 0.1240 s
   43.9790 s  start  2.402 V
   44.1015 s  reset  1.599 V  after 0.1225 s
   44.2050 s  start  2.400 V
   44.3260 s  reset  1.599 V  after 0.1210 s
   44.4305 s  start  2.401 V
   44.5505 s  reset  1.598 V  after 0.1200 s
   44.6560 s  start  2.402 V
   44.7745 s  reset  1.599 V  after 0.1185 s
   44.8805 s  start  2.401 V
   44.9975 s  reset  1.599 V  after 0.1170 s
   45.1040 s  start  2.400 V
   45.2200 s  reset  1.599 V  after 0.1160 s
   45.3275 s  start  2.400 V
   45.4425 s  reset  1.598 V  after 0.1150 s
   45.5510 s  start  2.401 V
   45.6650 s  reset  1.598 V  after 0.1140 s
   45.7745 s  start  2.402 V
   45.8870 s  reset  1.599 V  after 0.1125 s
   45.9970 s  start  2.401 V
   46.1085 s  reset  1.599 V  after 0.1115 s
   46.2190 s  start  2.400 V
   46.3295 s  reset  1.599 V  after 0.1105 s
   46.4410 s  start  2.400 V
   46.5505 s  reset  1.599 V  after 0.1095 s
   46.6630 s  start  2.402 V
   46.7720 s  reset  1.598 V  after 0.1090 s
   46.8855 s  start  2.402 V
   46.9935 s  reset  1.598 V  after 0.1080 s
   47.1075 s  start  2.401 V
   47.2145 s  reset  1.598 V  after 0.1070 s
   47.3295 s  start  2.402 V
   47.4355 s  reset  1.599 V  after 0.1060 s
   47.5510 s  start  2.400 V
   47.6560 s  reset  1.599 V  after 0.1050 s
   47.7725 s  start  2.402 V
   47.8770 s  reset  1.599 V  after 0.1045 s
   47.9940 s  start  2.400 V
   48.0975 s  reset  1.599 V  after 0.1035 s
   48.2155 s  start  2.401 V
   48.3185 s  reset  1.598 V  after 0.1030 s
   48.4375 s  start  2.401 V
   48.5395 s  reset  1.599 V  after 0.1020 s
   48.6590 s  start  2.400 V
   48.7605 s  reset  1.598 V  after 0.1015 s
   48.8810 s  start  2.401 V
   48.9820 s  reset  1.598 V  after 0.1010 s
   49.1035 s  start  2.401 V
   49.2035 s  reset  1.599 V  after 0.1000 s
   49.3255 s  start  2.400 V
   49.4250 s  reset  1.598 V  after 0.0995 s
   49.5480 s  start  2.401 V
   49.6470 s  reset  1.598 V  after 0.0990 s
   49.7710 s  start  2.401 V
   49.8690 s  reset  1.599 V  after 0.0980 s
   49.9935 s  start  2.400 V
   50.0910 s  reset  1.599 V  after 0.0975 s
   50.2165 s  start  2.401 V
   50.3135 s  reset  1.599 V  after 0.0970 s
   50.4400 s  start  2.401 V
   50.5365 s  reset  1.598 V  after 0.0965 s
   50.6635 s  start  2.400 V
   50.7595 s  reset  1.598 V  after 0.0960 s
   50.8875 s  start  2.400 V
   50.9830 s  reset  1.597 V  after 0.0955 s
   51.1120 s  start  2.401 V
   51.2070 s  reset  1.597 V  after 0.0950 s
   51.3370 s  start  2.401 V
   51.4315 s  reset  1.597 V  after 0.0945 s
   51.5620 s  start  2.400 V
   51.6555 s  reset  1.599 V  after 0.0935 s
   51.7870 s  start  2.401 V
   51.8805 s  reset  1.597 V  after 0.0935 s
   52.0130 s  start  2.401 V
   52.1060 s  reset  1.597 V  after 0.0930 s
   52.2395 s  start  2.401 V
   52.3320 s  reset  1.598 V  after 0.0925 s
   52.4660 s  start  2.400 V
   52.5580 s  reset  1.597 V  after 0.0920 s
   52.6930 s  start  2.400 V
   52.7845 s  reset  1.597 V  after 0.0915 s
   52.9205 s  start  2.401 V
   53.0115 s  reset  1.598 V  after 0.0910 s
   53.1480 s  start  2.400 V
   53.2385 s  reset  1.598 V  after 0.0905 s
   53.3760 s  start  2.400 V
   53.4660 s  reset  1.598 V  after 0.0900 s
   53.6045 s  start  2.401 V
   53.6940 s  reset  1.599 V  after 0.0895 s
   53.8330 s  start  2.400 V
   53.9220 s  reset  1.599 V  after 0.0890 s
   54.0620 s  start  2.400 V
   54.1510 s  reset  1.597 V  after 0.0890 s
   54.2920 s  start  2.400 V
   54.3805 s  reset  1.597 V  after 0.0885 s
   54.5225 s  start  2.400 V
   54.6105 s  reset  1.598 V  after 0.0880 s
   54.7535 s  start  2.401 V
   54.8410 s  reset  1.599 V  after 0.0875 s
   54.9845 s  start  2.400 V
   55.0715 s  reset  1.599 V  after 0.0870 s
   55.2160 s  start  2.400 V
   55.3030 s  reset  1.597 V  after 0.0870 s
   55.4485 s  start  2.400 V
   55.5350 s  reset  1.598 V  after 0.0865 s
   55.6815 s  start  2.400 V
   55.7675 s  reset  1.599 V  after 0.0860 s
   55.9150 s  start  2.401 V
   56.0010 s  reset  1.597 V  after 0.0860 s
   56.1505 s  start  2.400 V
   56.2355 s  reset  1.597 V  after 0.0850 s
   56.3890 s  start  2.400 V
   56.4725 s  reset  1.599 V  after 0.0835 s
   56.6295 s  start  2.401 V
   56.7120 s  reset  1.599 V  after 0.0825 s
   56.8725 s  start  2.401 V
   56.9545 s  reset  1.597 V  after 0.0820 s
   57.1185 s  start  2.400 V
   57.1995 s  reset  1.597 V  after 0.0810 s
   57.3670 s  start  2.400 V
   57.4470 s  reset  1.599 V  after 0.0800 s
   57.6175 s  start  2.400 V
   57.6970 s  reset  1.597 V  after 0.0795 s
   57.8715 s  start  2.401 V
   57.9500 s  reset  1.599 V  after 0.0785 s
   58.1275 s  start  2.401 V
   58.2055 s  reset  1.598 V  after 0.0780 s
   58.3865 s  start  2.401 V
   58.4640 s  reset  1.597 V  after 0.0775 s
   58.6485 s  start  2.401 V
   58.7255 s  reset  1.597 V  after 0.0770 s
   58.9135 s  start  2.400 V
   58.9895 s  reset  1.599 V  after 0.0760 s
   59.1805 s  start  2.400 V
   59.2560 s  reset  1.599 V  after 0.0755 s
   59.4510 s  start  2.401 V
   59.5260 s  reset  1.599 V  after 0.0750 s
   59.7245 s  start  2.400 V
   59.7990 s  reset  1.598 V  after 0.0745 s
   60.0015 s  start  2.400 V
   60.0755 s  reset  1.599 V  after 0.0740 s
   60.2820 s  start  2.401 V
   60.3555 s  reset  1.599 V  after 0.0735 s
   60.5655 s  start  2.400 V
   60.6385 s  reset  1.598 V  after 0.0730 s
   60.8530 s  start  2.400 V
   60.9255 s  reset  1.599 V  after 0.0725 s
   61.1440 s  start  2.400 V
   61.2160 s  reset  1.599 V  after 0.0720 s
   61.4390 s  start  2.400 V
   61.5110 s  reset  1.596 V  after 0.0720 s
   61.7390 s  start  2.400 V
   61.8105 s  reset  1.596 V  after 0.0715 s
   62.0430 s  start  2.400 V
   62.1140 s  reset  1.597 V  after 0.0710 s
   62.3515 s  start  2.400 V
   62.4220 s  reset  1.597 V  after 0.0705 s
   62.6645 s  start  2.400 V
   62.7345 s  reset  1.598 V  after 0.0700 s
   62.9820 s  start  2.400 V
   63.0515 s  reset  1.599 V  after 0.0695 s
   63.3040 s  start  2.400 V
   63.3735 s  reset  1.596 V  after 0.0695 s
   63.6325 s  start  2.400 V
   63.7015 s  reset  1.597 V  after 0.0690 s
   63.9660 s  start  2.400 V
   64.0345 s  reset  1.598 V  after 0.0685 s
   64.3050 s  start  2.400 V
   64.3730 s  reset  1.599 V  after 0.0680 s
   64.6495 s  start  2.400 V
   64.7175 s  reset  1.596 V  after 0.0680 s
   65.0015 s  start  2.400 V
   65.0690 s  reset  1.597 V  after 0.0675 s
   65.3595 s  start  2.400 V
   65.4265 s  reset  1.598 V  after 0.0670 s
   65.7240 s  start  2.400 V
   65.7910 s  reset  1.596 V  after 0.0670 s
   66.0965 s  start  2.400 V
   66.1630 s  reset  1.597 V  after 0.0665 s
   66.4765 s  start  2.400 V
   66.5425 s  reset  1.599 V  after 0.0660 s
   66.8635 s  start  2.400 V
   66.9295 s  reset  1.596 V  after 0.0660 s
   67.2600 s  start  2.400 V
   67.3255 s  reset  1.597 V  after 0.0655 s
   67.6650 s  start  2.400 V
   67.7300 s  reset  1.599 V  after 0.0650 s
   68.0790 s  start  2.400 V
   68.1440 s  reset  1.596 V  after 0.0650 s
   68.5040 s  start  2.400 V
   68.5685 s  reset  1.598 V  after 0.0645 s
   68.9385 s  start  2.400 V
   69.0030 s  reset  1.596 V  after 0.0645 s
   69.3855 s  start  2.400 V
   69.4495 s  reset  1.598 V  after 0.0640 s
   69.8440 s  start  2.400 V
   69.9080 s  reset  1.595 V  after 0.0640 s
   70.3160 s  start  2.400 V
   70.3795 s  reset  1.597 V  after 0.0635 s
   70.8015 s  start  2.400 V
   70.8645 s  reset  1.599 V  after 0.0630 s
   71.3010 s  start  2.400 V
   71.3640 s  reset  1.597 V  after 0.0630 s
   71.8170 s  start  2.400 V
   71.8795 s  reset  1.599 V  after 0.0625 s
   72.3495 s  start  2.400 V
   72.4120 s  reset  1.597 V  after 0.0625 s
   72.9020 s  start  2.400 V
   72.9640 s  reset  1.599 V  after 0.0620 s
   73.4740 s  start  2.400 V
   73.5360 s  reset  1.597 V  after 0.0620 s
   74.0695 s  start  2.400 V
   74.1315 s  reset  1.595 V  after 0.0620 s
   74.6915 s  start  2.400 V
   74.7530 s  reset  1.598 V  after 0.0615 s
   75.3405 s  start  2.400 V
   75.4020 s  reset  1.596 V  after 0.0615 s
   76.0225 s  start  2.400 V
   76.0835 s  reset  1.598 V  after 0.0610 s
   76.7385 s  start  2.400 V
   76.7995 s  reset  1.596 V  after 0.0610 s
   77.4965 s  start  2.400 V
   77.5570 s  reset  1.599 V  after 0.0605 s
   78.3005 s  start  2.400 V
   78.3610 s  reset  1.598 V  after 0.0605 s
   79.1615 s  start  2.400 V
   79.2220 s  reset  1.596 V  after 0.0605 s
   80.0920 s  start  2.400 V
   80.1520 s  reset  1.599 V  after 0.0600 s
   81.1035 s  start  2.400 V
   81.1635 s  reset  1.598 V  after 0.0600 s
   82.2210 s  start  2.400 V
   82.2810 s  reset  1.597 V  after 0.0600 s
   83.4780 s  start  2.400 V
   83.5380 s  reset  1.596 V  after 0.0600 s
   84.9235 s  start  2.400 V
   84.9835 s  reset  1.595 V  after 0.0600 s
   86.6330 s  start  2.400 V
   86.6925 s  reset  1.599 V  after 0.0595 s
   88.7225 s  start  2.400 V
   88.7820 s  reset  1.598 V  after 0.0595 s
   91.4550 s  start  2.400 V
   91.5145 s  reset  1.598 V  after 0.0595 s
   95.5665 s  start  2.400 V
   95.6260 s  reset  1.597 V  after 0.0595 s
   96.1090 s  end    the battery is dead, after 151 resets

Charge, in picocoulombs
  drawn by chip              62,186,971,500
  drawn by speaker        1,276,672,865,000
  drawn by lamps            960,214,549,500
  drawn by motor                          0
  left in capacitor           4,924,016,365
  left in battery           216,001,597,635
  at the start            2,520,000,000,000
