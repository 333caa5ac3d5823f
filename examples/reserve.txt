# P1 is stranded at DEN, so nobody is there to fly F12. The reserve R1 can get to it on F93.
min_connection 30
max_duty 720
min_rest 600

leg F10 ORD DEN 06:00 08:30
leg F11 DEN SFO 09:15 11:45
leg F12 SFO ORD 12:45 17:00
pairing P1 ORD F10 F11 F12

leg F90 DEN ORD 15:00 17:30
leg F93 ORD SFO 08:00 12:15
seats F90 12A
seats F93 4A

reserve R1 ORD 08:00 22:00

cancel F11
