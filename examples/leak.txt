Leak: any of
  Hose bursts
  Tub overflows: all of
    Filling goes on: any of
      Valve sticks
      Board freezes
    No drain: any of
      Pump blocks
      Board freezes
