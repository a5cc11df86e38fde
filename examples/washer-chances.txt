# The washer again, with a chance for each failure.
# THESE CHANCES ARE MADE UP. They describe no real machine.
Water leaks onto the floor: any of
  Supply side leaks: all of
    Supply line opens: any of
      Inlet hose bursts: chance 0.002
      Hose coupling works loose: chance 0.005
    Leak guard stays open: any of
      Guard valve seizes: chance 0.02
      Controller can't act
  Tub overflows: all of
    Filling doesn't stop: any of
      Inlet valve sticks open: chance 0.004
      Water level is misread: 2 of
        Pressure switch sticks: chance 0.01
        Flow meter reads low: chance 0.015
        Load sensor drifts: chance 0.03
      Controller can't act
    Emergency drain fails: any of
      Drain pump is blocked: chance 5%
      Controller can't act
  Door leaks: any of
    Door gasket tears: chance 0.003
    Door opens on a full tub: all of
      Door lock releases early: any of
        Door latch wears: chance 0.02
        Lock solenoid burns out: chance 0.006
      Water level is misread
  Cabinet leaks: all of
    Water escapes inside
    Base tray doesn't hold it: any of
      Tray float sticks: chance 4%
      Base tray cracks: chance 0.001
      Emergency drain fails

Controller can't act: any of
  Control board freezes: chance 5e-4
  Board loses power: all of
    Main regulator fails: chance 0.002
    Backup capacitor dries out: chance 0.025

Water escapes inside: any of
  Tub bearing seal wears: chance 0.012
  Sump hose splits: chance 0.003
  Pump housing cracks: chance 8e-4
  Filter cap is left loose: chance 3%
  Dispenser hose slips off: chance 0.0015
  Heater gasket hardens: chance 0.004
  Drum strikes the tub: 2 of
    Left damper fails: chance 0.02
    Right damper fails: chance 0.02
    Suspension spring breaks: chance 0.002
  Tub seam opens: chance 1e-4
  Air trap hose comes off: chance 6e-4
