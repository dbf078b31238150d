// Each tool's windows, and the rule that judges a curve against them.
must only panic explicitly

import json { Json }
import ./curves { Curve, Sample, Serial }

// Both limits are inclusive, in whole hundredths.
pub data Window is Json { min: Int, max: Int } where min <= max, "min is above max"
pub data Windows is Json { torque: Window, angle: Window }
pub type Tools = Map<Serial, Windows>

pub type Verdict = pass | failed

pub Verdict is Json { failed as "fail" }

pub data UnknownTool { tool: Serial }

fn Window.has(self, value: Int) -> Bool { @min <= value <= @max }

pub fn Windows.judge(self, last: Sample) -> Verdict {
  claim (result == :pass)
    == (@torque.min <= last.torque <= @torque.max and @angle.min <= last.angle <= @angle.max)

  if @torque.has(last.torque) and @angle.has(last.angle) { :pass } else { :failed }
}

// A verdict, and all that it was based on, so that it can be checked after the windows change.
pub data Judgment {
  tool: Serial,
  cycle: u64,
  verdict: Verdict,
  torque: Int,
  angle: Int,
  windows: Windows,
}

pub fn judge(curve: Curve, tools: Tools) -> Judgment fails UnknownTool {
  claim succeeds == tools.has(curve.id.tool)
  claim if succeeds {
    result.tool == curve.id.tool
      and result.cycle == curve.id.cycle
      and result.torque == curve.last.torque
      and result.angle == curve.last.angle
      and result.windows == tools[curve.id.tool]
      and result.verdict == result.windows.judge(curve.last)
  }

  // A joint that's too loose or too tight never passes.
  claim if succeeds and tools.get(curve.id.tool) is some(own) {
    if curve.last.torque < own.torque.min or curve.last.torque > own.torque.max {
      result.verdict != :pass
    }
  }

  windows = tools.get(curve.id.tool) else fail UnknownTool { tool: curve.id.tool }
  Judgment {
    tool: curve.id.tool,
    cycle: curve.id.cycle,
    verdict: windows.judge(curve.last),
    torque: curve.last.torque,
    angle: curve.last.angle,
    windows,
  }
}
