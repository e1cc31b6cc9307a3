// What the packer is told of each key: its sweep, its margin and the accuracy that's asked of it.
import ./accuracy { Goal, Tolerance }
import ./curve { Micrometers, Reading, Span }
import ./input { Mistake }
import ./keyboard { Correction, Key, can_be_drawn }
import ./millimeters
import ./screening { Screened }
import ./sweep { Sweep }
import ./triggers { Trigger }

// The margin is how many counts above the resting reading still decode to 0. The sweep stays as it
// was taken, since errors are measured against it.
pub data Calibration { name: Text, sweep: Sweep, goal: Goal, rest_margin: Reading = 0 }
  where rest_margin < sweep.span.pressed - sweep.span.rest

// The readings at which the key's curve starts and ends in the block.
pub fn Calibration.span(self) -> Span {
  claim result.rest == @sweep.span.rest + @rest_margin and result.pressed == @sweep.span.pressed
  claim never panics

  Span.of(@sweep.span.rest + @rest_margin, @sweep.span.pressed)
    else panic("the margin stops short of fully pressed")
}

// The key as a block would hold it, on this base and with these corrections.
pub fn Calibration.to_key(self, base: Size, corrections: [Correction]) -> Key {
  proved require can_be_drawn(corrections)
  claim @has_ends_of(result) and result.base == base and result.corrections == corrections
  claim never panics

  Key.of(@span(), @sweep.depth(), base, corrections) else panic("a fit never falls")
}

pub spec fn Calibration.has_ends_of(self, key: Key) -> Bool {
  key.curve.span == @span() and key.curve.depth() == @sweep.depth()
}

const usual_far_tolerance = 100

// What every key is asked for, unless it says otherwise. With no trigger, it's halfway down. With
// no far tolerance, it's the usual one, or the key's near tolerance if that's looser.
pub data Defaults { trigger: Micrometers?, window: Micrometers, near: Tolerance, far: Tolerance? }

// Gives each key its goal and the margin.
pub fn combine(
  screened: Screened,
  triggers: Map<Text, Trigger>,
  defaults: Defaults,
) -> List<Calibration> fails Mistake {
  claim if succeeds {
    result.size == screened.sweeps.size and every index, entry in screened.sweeps.entry_list() {
      key = result[index]
      key.name == entry.key and key.sweep == entry.value and key.rest_margin == screened.rest_margin
    }
  }

  claim if succeeds {
    every key in result { key.goal.trigger <= key.sweep.depth() }
  }

  // A key's own settings come before the defaults, and nothing else changes either.
  claim if succeeds {
    every key in result {
      own = triggers.get(key.name)
      key.goal.trigger == (own?.travel else defaults.trigger else key.sweep.depth() / 2)
        and key.goal.near == (own?.tolerance else defaults.near)
        and key.goal.window == defaults.window
        and key.goal.far == (defaults.far else max(key.goal.near, usual_far_tolerance))
    }
  }

  for name, _ in triggers {
    if not screened.sweeps.has(name) {
      fail Mistake { message: "key {name} has a trigger but no sweep" }
    }
  }

  screened.sweeps.map((name, sweep) => {
    own = triggers.get(name)
    trigger = own?.travel else defaults.trigger else sweep.depth() / 2
    if trigger > sweep.depth() {
      depth = millimeters.text(sweep.depth())
      fail Mistake { message: "key {name} only travels {depth} mm, which is short of its trigger" }
    }

    near = own?.tolerance else defaults.near
    far = defaults.far else max(near, usual_far_tolerance)
    goal = Goal { trigger, window: defaults.window, near, far }
    Calibration { name, sweep, goal, rest_margin: screened.rest_margin }
  })
}
