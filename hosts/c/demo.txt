  3225 uL  blend held at 19.78%
  3750 uL  to tube 1-1
  5200 uL  to tube 1-2
  5325 uL  blend rises from 19.78%
  5475 uL  to waste
  9825 uL  blend held at 40.40%
 10350 uL  to tube 1-3
 11800 uL  to tube 1-4
 12525 uL  paused for a new rack
 12525 uL  to tube 2-1
 13975 uL  to tube 2-2
 14375 uL  blend rises from 40.40%
 14525 uL  to waste

Pumped 18650 uL, of which 12750 went to waste.
Tube 1-1: 1450 uL, peak 1
Tube 1-2:  275 uL, peak 1
Tube 1-3: 1450 uL, peak 2
Tube 1-4:  725 uL, peak 2
Tube 2-1: 1450 uL, peak 3
Tube 2-2:  550 uL, peak 3
Peak 1: 1725 uL collected, 0 lost
Peak 2: 2175 uL collected, 0 lost
Peak 3: 2000 uL collected, 0 lost, overlaps the one before
