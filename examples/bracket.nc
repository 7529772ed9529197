%
O1001 (BRACKET)
G21
G90 G94 G17 G40 G49 G80
G28 G91 Z0.
G90
(OUTLINE, 6MM END MILL)
T1 M6
T2
S5000 M3
G54
G0 X-3. Y5.
G43 Z15. H1 M8
G1 Z-1.5 F150.
Y25. F400.
G2 X5. Y33. I8. J0.
G1 X55.
G2 X63. Y25. I0. J-8.
G1 Y-3.
X-3.
Y5.
G0 Z15.
G1 Z-3. F150.
Y25. F400.
G2 X5. Y33. I8. J0.
G1 X55.
G2 X63. Y25. I0. J-8.
G1 Y-3.
X-3.
Y5.
G0 Z15.
M9
M5
G28 G91 Z0.
G90
(HOLES, 5MM DRILL)
M1
M6
S1800 M3
G0 X15. Y15.
G43 Z15. H2 M8
G91
G1 Z-21. F90.
G0 Z21.
X15.
G1 Z-21.
G0 Z21.
X15.
G1 Z-21.
G0 Z21.
G90 M9
M5
G28 G91 Z0.
G90
M30
%
