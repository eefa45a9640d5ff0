2 setups and 8 finds: 2 good, 2 corrected, 1 unchecked, 3 doubtful.
A good check is within 10 mm of its marker.

== Setup 1: on S1, instrument height 1.562 ==

line  marker  height  horizontal   zenith  distance  sideways mm  up mm  check
   7  M1       1.500    359.9983  88.0304    18.699            1      0  good
   9  M1       1.500      0.0007  88.0313    18.698            1     -1  good
  12  M1       1.500    359.5880  88.0285    18.707          134      1  BAD
  13  M2       1.500     72.2990  91.6841    17.749          122      0  as before
  15  M1       1.500    359.5891  88.0313    18.708          134      0  as before

The tripod was bumped between line 9 (07:56) and line 12 (08:31).
  It turned 0.351 degrees clockwise and slid 20 mm.

line  find          height  horizontal    zenith  distance     east    north  elevation  status     new east  new north  new elev  note
   8  obsidian-101   1.500     29.1011  100.8343     8.465  505.210  306.479   1010.871  good
  10  bone-102       1.500     35.8713  101.0867     8.589  506.020  305.900   1010.810  doubtful    506.073    305.852  1010.810  before bad check
  11  bead-103       1.500     33.3788   99.6636     9.963  506.709  307.173   1010.790  doubtful    506.770    307.121  1010.790  before bad check
  14  figurine-104   1.500     39.2808  100.0387     9.883  507.343  306.386   1010.739  corrected   507.399    306.330  1010.739

== Setup 2: on S2, instrument height 1.488 ==

line  marker  height  horizontal   zenith  distance  sideways mm  up mm  check
  17  M2       1.500      0.0044  88.3949    11.836            2      0  good
  19  M2       1.300    359.9955  86.9383    11.846            2    501  BAD
  22  M2       1.500    359.9959  88.3928    11.833            2      0  good

The pole height on line 19 (10:12) looks mistyped.
  It's logged as 1.300, but 1.801 would fit.

line  find       height  horizontal    zenith  distance     east    north  elevation  status     new east  new north  new elev  note
  18  sherd-105   1.300    304.9133  105.1930     6.819  509.140  297.600   1010.021  doubtful    509.140    297.600  1009.520  before bad check
  20  quern-106   1.300    303.8566  104.0483     7.574  508.659  298.210   1009.969  corrected   508.659    298.210  1009.469
  21  awl-107     1.500    310.2024  106.6766     5.951  510.031  297.051   1009.900  good
  23  seed-108    1.500    312.5000  108.1903     5.533  510.399  296.720   1009.881  unchecked                                 no later check

== Doubtful measurements ==

line  setup  id         why
  10      1  bone-102   between the check on line 9 (07:56) and the bad one on line 12 (08:31)
  11      1  bead-103   between the check on line 9 (07:56) and the bad one on line 12 (08:31)
  18      2  sherd-105  between the check on line 17 (09:48) and the bad one on line 19 (10:12)

A doubtful find's new position is where it lay if the fault had already happened.
