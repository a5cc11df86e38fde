# Why a front-loading washing machine might leak.
Water leaks onto the floor: any of
  Supply side leaks: all of
    Supply line opens: any of
      Inlet hose bursts
      Hose coupling works loose
    Leak guard stays open: any of
      Guard valve seizes
      Controller can't act
  Tub overflows: all of
    Filling doesn't stop: any of
      Inlet valve sticks open
      Water level is misread: 2 of
        Pressure switch sticks
        Flow meter reads low
        Load sensor drifts
      Controller can't act
    Emergency drain fails: any of
      Drain pump is blocked
      Controller can't act
  Door leaks: any of
    Door gasket tears
    Door opens on a full tub: all of
      Door lock releases early: any of
        Door latch wears
        Lock solenoid burns out
      Water level is misread
  Cabinet leaks: all of
    Water escapes inside
    Base tray doesn't hold it: any of
      Tray float sticks
      Base tray cracks
      Emergency drain fails

Controller can't act: any of
  Control board freezes
  Board loses power: all of
    Main regulator fails
    Backup capacitor dries out

Water escapes inside: any of
  Tub bearing seal wears
  Sump hose splits
  Pump housing cracks
  Filter cap is left loose
  Dispenser hose slips off
  Heater gasket hardens
  Drum strikes the tub: 2 of
    Left damper fails
    Right damper fails
    Suspension spring breaks
  Tub seam opens
  Air trap hose comes off
