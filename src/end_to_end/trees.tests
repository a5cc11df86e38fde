// Outlines that the tests of several topics use.

pub const small = """
  Leak: any of
    Hose bursts
    Overflow: all of
      Valve sticks
      Switch fails
    Flood: all of
      Valve sticks
      Pump blocks
      Tray cracks
  """

pub const small_report = """
  Top fault: Leak

  Single failures that are enough by themselves: 1
    S1  [F1] Hose bursts

  Pairs in which neither failure is enough alone: 1
    P1  [F2] Valve sticks  +  [F3] Switch fails

  Failures in no single or pair: 2
    [F4] Pump blocks
    [F5] Tray cracks

  """

// A leak that needs two guards to fail. "Board freezes" defeats the first, and `drain_failure`, on
// line 7, defeats the second. So there's a single failure just if those two are the same event.
pub fn two_guards_with(drain_failure: Str) -> Text {
  """
    Leak: all of
      Filling goes on: any of
        Valve sticks
        Board freezes
      No drain: any of
        Pump blocks
        {drain_failure}

    """
}

// The outline of a leak that any one of these failures causes.
pub fn outline_of_singles(names: [Str]) -> Text { "Leak: any of\n  {names.join("\n  ")}\n" }
