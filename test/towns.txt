1: open 1, close 1, A1 to D4, depot C2-C3, doors B1-C1 D2-D3 B4-B3, closed A3-B3 A4-B4 B3-C3 C2-D2 C3-D3 D3-D4
2: open 1, close 1, A1 to D4, depot B2-B1, doors C3-C2 C3-C4 D4-C4, closed A2-B2 A2-A3 A4-B4 B2-C2 B3-B4 C2-D2 C3-D3
3: open 2, close 1, A1 to E4, depot B2-C2, doors A2-A1 B2-B1 C2-C3 B3-B4, closed A1-B1 B2-B3 C1-D1 C2-D2 C3-C4 C4-D4 D1-D2 D2-D3 E3-E4
4: open 2, close 1, A1 to E4, depot B3-C3, doors D1-D2 C2-C3 C4-B4 E4-D4, closed A1-A2 B1-C1 B2-C2 B2-B3 B3-B4 C2-D2 D1-E1 D2-D3
5: open 2, close 1, A1 to E4, depot C2-D2, doors A2-A1 B1-B2 C1-C2 D2-E2, closed A1-B1 A3-B3 B3-B4 C2-C3 C3-C4 D2-D3 D3-D4 E1-E2 E3-E4
6: open 3, close 2, A1 to F5, depot B4-B5, doors B2-B1 E2-E1 E2-E3 F3-E3 B4-A4 B4-C4, closed A1-A2 A3-B3 A3-A4 B1-C1 B3-C3 C3-D3 C4-C5 D1-D2 D2-E2 D4-E4 E4-F4 F3-F4
7: open 3, close 2, A1 to F5, depot D2-D3, doors B2-A2 E2-D2 B2-B3 C3-D3 E4-D4 D5-C5, closed A1-B1 A3-B3 A4-B4 B1-B2 B4-C4 B5-C5 C1-C2 D1-D2 E1-E2 E2-E3 E3-E4 E4-E5 F3-F4 F4-F5
8: open 3, close 2, A1 to F5, depot C4-D4, doors C1-C2 F2-E2 C3-B3 B4-C4 E5-E4 D5-C5, closed A1-A2 A3-B3 B1-C1 B2-B3 C3-D3 C4-C5 D1-D2 D2-D3 D4-D5 E2-E3 E3-F3 E4-F4
9: open 3, close 2, A1 to F5, depot E3-E2, doors D2-C2 F2-E2 A3-A2 A3-B3 F3-F4 D4-E4, closed A2-B2 B3-C3 B3-B4 B4-B5 C1-C2 C3-C4 C4-C5 D1-D2 D2-E2 D2-D3 D3-E3 D3-D4 D4-D5 E1-F1 E3-F3
10: open 4, close 2, A1 to H5, depot D2-E2, doors D1-D2 B2-A2 C2-D2 B3-C3 C4-C3 F4-G4 B5-B4 E4-E5, closed A4-B4 A5-B5 B1-B2 B2-B3 B3-B4 C1-D1 C1-C2 C2-C3 C3-D3 D4-D5 D5-E5 E1-F1 F2-G2 F3-G3 F3-F4 F4-F5 G1-H1 G3-H3 G3-G4 G4-G5 H2-H3
11: open 4, close 2, A1 to H5, depot E4-F4, doors A1-B1 B2-B1 E3-E2 A4-A3 D4-D3 A4-B4 D4-D5 F5-E5, closed A2-B2 A3-B3 A4-A5 B1-C1 B3-C3 B4-B5 C1-C2 C4-C5 D2-D3 D4-E4 E1-E2 E3-F3 E3-E4 F1-G1 F3-G3 F3-F4 G1-H1 G4-G5 H2-H3 H3-H4
12: open 4, close 2, A1 to H5, depot C4-B4, doors F1-G1 B2-B1 H1-H2 D2-C2 A3-B3 F3-G3 E4-F4 H4-G4, closed B3-B4 B4-B5 C1-C2 C2-C3 C3-D3 D1-D2 D3-D4 D4-E4 D4-D5 E1-E2 E2-E3 E3-F3 E3-E4 E4-E5 F2-F3 F4-G4 F4-F5 G1-H1 G1-G2 G3-H3 G3-G4
13: open 4, close 2, A1 to H5, depot B3-C3, doors A3-A2 B3-B2 C3-D3 G3-H3 B3-B4 E4-D4 H4-G4 A5-A4, closed A2-B2 A3-B3 A3-A4 A4-B4 B1-B2 B5-C5 C1-C2 C2-D2 C3-C4 C4-C5 D1-D2 D2-E2 D3-D4 D5-E5 E1-F1 E3-E4 E5-F5 F1-F2 F2-G2 F2-F3 F3-F4 F5-G5 G2-H2 H2-H3 H3-H4 H4-H5
14: open 4, close 2, A1 to H5, depot E2-F2, doors A1-B1 D2-C2 H2-G2 C3-C2 G4-G3 B4-C4 G4-G5 F5-E5, closed A1-A2 A2-B2 A3-B3 B3-C3 B4-B5 C1-C2 C3-D3 C3-C4 C4-D4 C4-C5 D1-D2 E1-E2 E2-E3 F1-F2 F2-F3 F4-F5 G1-G2 G2-G3 G3-H3 G4-H4
15: open 4, close 2, A1 to H5, depot F3-E3, doors E1-F1 F2-F1 F2-E2 G3-F3 G3-H3 E4-F4 D5-D4 G4-G5, closed A2-A3 A3-B3 A4-B4 B1-B2 B3-C3 C1-C2 C2-C3 C3-C4 C4-D4 C5-D5 D1-D2 D5-E5 E1-E2 E4-E5 F1-G1 F2-F3 F3-F4 F4-F5 G1-H1 G4-H4 G5-H5
16: open 4, close 2, A1 to H5, depot D4-E4, doors D1-E1 G2-F2 G2-H2 E2-E3 E4-F4 D5-D4 F5-F4 H4-H5, closed A2-B2 A2-A3 A3-B3 A5-B5 B2-C2 B3-C3 B3-B4 B4-B5 C1-C2 C3-D3 C4-D4 D2-E2 D2-D3 D3-E3 E1-F1 E1-E2 E3-F3 E3-E4 E4-E5 F1-F2 F2-F3 G1-G2 G3-H3 G4-H4
17: open 4, close 2, A1 to H5, depot F2-F1, doors C2-B2 F2-E2 G2-H2 A3-A2 G3-G4 A4-B4 C4-D4 C5-B5, closed A2-B2 B1-C1 B1-B2 B4-C4 B4-B5 C3-D3 C4-C5 D1-D2 D2-E2 D2-D3 D4-D5 E1-E2 E2-E3 E3-F3 E3-E4 E4-E5 F2-F3 F4-G4 G1-G2 G3-H3
18: open 4, close 2, A1 to H5, depot F4-G4, doors F2-F1 B2-C2 A3-A2 G3-G2 F3-E3 F3-F4 A5-A4 D4-D5, closed A1-A2 A3-B3 A3-A4 B4-B5 C1-C2 C2-C3 C3-C4 C4-C5 D1-D2 D2-D3 D4-E4 E3-E4 F1-G1 F2-F3 F3-G3 F4-F5 G1-G2 G3-H3 G4-H4
19: open 4, close 2, A1 to H5, depot E3-E2, doors B1-B2 C2-C1 H2-G2 D2-D3 G3-F3 F4-F5 G4-G5 B5-A5, closed A2-B2 A3-B3 B2-C2 B2-B3 B4-B5 C2-D2 C2-C3 C4-C5 D1-D2 D3-E3 D3-D4 D4-D5 E1-E2 E3-E4 E4-E5 F1-F2 F2-F3 G1-G2 G2-G3 G4-H4 G5-H5
20: open 4, close 2, A1 to H5, depot G2-H2, doors D1-E1 G1-H1 E2-D2 G4-G3 B4-A4 A5-A4 F5-F4 H5-G5, closed A2-B2 A3-A4 A5-B5 C1-C2 C2-C3 C3-C4 C4-C5 D1-D2 D2-D3 D3-D4 D4-D5 E1-F1 E1-E2 E2-E3 E3-E4 E4-E5 F1-F2 F2-F3 F3-G3 F3-F4 G1-G2 G2-G3 G3-H3 G4-H4
21: open 4, close 2, A1 to H5, depot G2-H2, doors D1-E1 G1-H1 G1-G2 G3-G2 F4-F3 H3-H4 D4-C4 E4-E5, closed A2-A3 A3-B3 A4-B4 B1-B2 B2-B3 B4-B5 C1-C2 C2-C3 C5-D5 D1-D2 D2-D3 D3-D4 D4-D5 E2-F2 E3-F3 F1-F2 F2-G2 F3-G3 F4-G4 F4-F5 G3-H3 G4-H4
22: open 4, close 2, A1 to H5, depot G2-G1, doors B1-C1 G1-H1 H2-H3 B4-C4 E4-F4 D4-D5 B5-A5 G5-F5, closed A2-A3 A4-B4 B1-B2 B2-B3 B5-C5 C1-C2 C2-C3 C4-D4 C4-C5 D1-D2 E1-E2 F1-G1 F4-G4 F4-F5 G2-G3 G4-H4 H3-H4
23: open 4, close 2, A1 to H5, depot C3-D3, doors D1-E1 A2-A1 E2-D2 G2-H2 B3-B2 G3-G4 F4-G4 F4-F5, closed A1-B1 A2-B2 B2-C2 C3-C4 C4-C5 C5-D5 D1-D2 D2-D3 D3-D4 E1-E2 E2-E3 E4-E5 E5-F5 F1-G1 F1-F2 F2-G2 G4-G5 H3-H4
24: open 4, close 2, A1 to H5, depot D3-D4, doors C2-C1 E3-F3 C4-C3 E4-F4 A5-A4 C4-C5 D5-D4 G5-G4, closed A3-B3 B3-C3 B4-B5 C2-D2 C2-C3 C4-D4 D1-D2 D2-D3 D4-E4 E3-E4 E4-E5 F1-F2 F3-G3 F4-G4 F5-G5 G1-G2 G3-H3 G4-H4 G5-H5
25: open 4, close 2, A1 to H5, depot E4-E5, doors G1-H1 E2-D2 G2-H2 F2-F3 E4-E3 C5-C4 F5-F4 E5-D5, closed A1-B1 A2-B2 A4-B4 A4-A5 B3-C3 B4-C4 B5-C5 C1-C2 C2-C3 C4-D4 D1-D2 D2-D3 E1-E2 E2-F2 E3-F3 F1-F2 F4-G4 G4-G5 G5-H5 H1-H2 H2-H3
26: open 4, close 2, A1 to H5, depot C3-C2, doors B1-C1 E1-F1 D2-C2 E2-E3 C3-C4 B4-C4 F4-G4 D5-D4, closed A2-A3 A4-B4 B1-B2 B2-B3 B3-B4 B4-B5 B5-C5 C1-C2 C3-D3 D1-D2 D3-E3 D5-E5 E3-E4 F1-G1 F3-F4 F4-F5 G2-G3 G3-G4 G4-G5 H3-H4
27: open 4, close 2, A1 to H5, depot D3-E3, doors A1-B1 C2-C1 G2-G1 E2-F2 F3-E3 C4-C3 F4-G4 G5-F5, closed A1-A2 A2-B2 A4-B4 A4-A5 B1-B2 B5-C5 C1-D1 C4-C5 D1-E1 D2-D3 D3-D4 D4-D5 E2-E3 E3-E4 E5-F5 F1-G1 F2-G2 G2-H2 G3-H3 H1-H2
28: open 4, close 2, A1 to H5, depot F2-G2, doors E1-F1 C2-C1 C2-B2 F2-E2 G3-F3 C4-D4 F4-G4 D5-C5, closed A1-B1 A4-B4 A5-B5 B1-C1 B3-C3 B4-C4 C4-C5 D1-D2 D2-D3 D3-D4 D4-E4 D4-D5 E1-E2 E2-E3 E3-E4 E4-E5 F1-F2 F2-F3 F3-F4 F4-F5 G1-H1 G1-G2 G4-H4
29: open 4, close 2, A1 to H5, depot B4-A4, doors C1-D1 F2-F1 E2-D2 E4-E3 D4-C4 G4-H4 E4-E5 G5-F5, closed A1-B1 A2-A3 A5-B5 B2-C2 B2-B3 B3-B4 B5-C5 C2-C3 C3-C4 C5-D5 D1-D2 D2-D3 D3-D4 D4-D5 E1-E2 E3-F3 E4-F4 F2-G2 F2-F3 F4-F5 G3-H3 G3-G4 G4-G5
30: open 4, close 2, A1 to H5, depot C4-B4, doors G2-G1 A3-B3 C3-D3 B4-A4 C4-D4 E4-D4 G4-H4 F5-F4, closed A2-B2 A2-A3 B1-C1 B2-C2 B3-B4 B4-B5 B5-C5 C2-D2 C2-C3 C3-C4 D1-D2 D2-E2 D4-D5 E2-F2 E3-F3 E4-F4 E4-E5 F1-F2 F2-F3 F3-F4 F4-G4 G2-H2 G3-H3 H1-H2
9223372036854775807: open 4, close 2, A1 to H5, depot B2-C2, doors D2-D1 F1-F2 B2-A2 D2-C2 E2-F2 C3-B3 E3-D3 C4-B4, closed A1-B1 A4-B4 B1-B2 B3-B4 B4-B5 C4-D4 D1-E1 D4-E4 E2-E3 E3-E4 E4-E5 F1-G1 F2-G2 F2-F3 F3-F4 F4-G4 F5-G5 G1-G2 G2-G3 H4-H5
