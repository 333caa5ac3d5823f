# A storm cancels a leg of each of four pairings.
min_connection 30
max_duty 720
min_rest 600

leg F10 ORD DEN 06:00 08:30
leg F11 DEN SFO 09:15 11:45
leg F12 SFO ORD 12:45 17:00
pairing P1 ORD F10 F11 F12

leg F20 ORD MSP 07:00 08:30
leg F21 MSP ATL 09:30 12:00
leg F22 ATL ORD 13:00 15:00
pairing P2 ORD F20 F21 F22

leg F30 ORD DFW 06:30 09:00
leg F31 DFW MSP 09:45 12:15
leg F32 MSP ORD 13:00 14:30
pairing P3 ORD F30 F31 F32

leg F40 DEN ASE 08:00 09:00
leg F41 ASE DEN 10:00 11:00
pairing P4 DEN F40 F41

# Other crews fly these, and they have deadhead seats.
leg F90 DEN ORD 15:00 17:30
leg F91 DEN SFO 09:30 12:00
leg F92 DFW ORD 13:00 15:30
seats F90 12A 12B
seats F91 3C
seats F92 7D

cancel F11 F21 F31 F41
