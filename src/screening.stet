// Pools each key's samples into its sweep, or else names every key that can't be packed.
import ./curve { Micrometers, Reading }
import ./input { Mistake }
import ./keyboard { max_keys }
import ./layout { Layout }
import ./millimeters
import ./sweep { Sample, Sweep }

// What the command line asks of the sweeps. The defaults ask nothing.
pub data Demands { layout: Layout? = none, min_depth: Micrometers = 0, rest_margin: Reading = 0 }

// Each key's sweep, in slot order, and the margin that they were all found to have room for.
pub type Screened { pub readonly sweeps: Map<Text, Sweep>, pub readonly rest_margin: Reading }
  claim every _, sweep in @sweeps { sweep.span.rest + @rest_margin < sweep.span.pressed }

// With no layout, the keys take the slots in the order of `samples`.
pub fn screen(samples: Map<Text, List<Sample>>, demands: Demands) -> Screened fails Mistake {
  claim if succeeds {
    every _, sweep in result.sweeps { sweep.depth() >= demands.min_depth }
  }

  claim if succeeds { result.rest_margin == demands.rest_margin }
  claim if succeeds and demands.layout is some(given) { result.sweeps.keys() == given.key_names() }

  names = demands.layout?.key_names() else samples.keys()
  if names.is_empty() { fail Mistake { message: "there are no samples" } }
  if names.size > max_keys {
    fail Mistake { message: "a block can't hold over {max_keys} keys" }
  }

  // Every key that's refused is named, so that they can all be swept again in one go.
  var sweeps = Map<Text, Sweep>(), refusals = List<Text>()
  for done, name in names {
    invariant if refusals.is_empty() { sweeps.keys() == names[..done] }

    own_samples = samples.get(name) else {
      refusals.push("key {name} has a slot but no sweep")
      continue
    }

    sweeps[name] = screen_key(name, own_samples, demands) catch mistake {
      refusals.push(mistake.message)
      continue
    }
  }

  with_slot = Set.of(names)
  for name, _ in samples {
    if not with_slot.has(name) { refusals.push("key {name} has a sweep but no slot") }
  }

  if not refusals.is_empty() { fail Mistake { message: refusals.join("; ") } }
  Screened { sweeps, rest_margin: demands.rest_margin }
}

// A key is named for just the first of these refusals that applies.
fn screen_key(name: Str, samples: [Sample], demands: Demands) -> Sweep fails Mistake {
  claim if succeeds { result.depth() >= demands.min_depth }
  claim if succeeds { result.span.rest + demands.rest_margin < result.span.pressed }

  sweep = Sweep(samples) catch flaw { fail Mistake { message: "key {name} {flaw.message}" } }
  if sweep.depth() < demands.min_depth {
    depth = millimeters.text(sweep.depth())
    fail Mistake {
      message: "key {name} was only swept to {depth} mm, which is short of --min-depth",
    }
  }

  // Its fully pressed reading would have to decode to both 0 and its depth.
  largest_margin = sweep.span.pressed - sweep.span.rest - 1
  if demands.rest_margin > largest_margin {
    fail Mistake {
      message: "key {name} has no travel left with a --rest-margin over {largest_margin}",
    }
  }

  sweep
}
