import ./input { mistake_in }
import ./screening { screened, two_keys }

const defaults = Defaults { trigger: none, window: 250, near: 20, far: none }

fn goals(own: Str, asked: Defaults = defaults) -> List<Goal> {
  combine(screened(two_keys), triggers.read(own), asked).map(key => key.goal)
}

fn triggers_mistake(text: Str) -> Text {
  mistake_in(() => { _ = goals(text) })
}

test "a key's own trigger and tolerance come before the defaults" {
  plain = Goal { trigger: 2000, window: 250, near: 20, far: 100 }
  expect goals("key,trigger_mm\n") == [Goal { ..plain, trigger: 1750 }, plain]
  expect goals("key,trigger_mm\nA,0.4", Defaults { ..defaults, trigger: 1200 })
    == [Goal { ..plain, trigger: 1200 }, Goal { ..plain, trigger: 400 }]
  expect goals("key,trigger_mm,tolerance_mm\nA,2,0.2\nW,1,")
    == [Goal { ..plain, trigger: 1000 }, Goal { ..plain, near: 200, far: 200 }]
  expect goals("key,trigger_mm,tolerance_mm\nA,2,0.2", Defaults { ..defaults, far: 100 })[1]
    == Goal { ..plain, near: 200, far: 100 }
}

test "a key can have its own tolerance and keep the default trigger" {
  expect goals("key,trigger_mm,tolerance_mm\nA,,0.015")[1]
    == Goal { trigger: 2000, window: 250, near: 15, far: 100 }
}

test "a row may set either of the two or both, by blank cells or by missing columns" {
  (trigger, tolerance) = (each("", "0.4"), each("", "0.015"))
  keeps_blanks = each(true, false)
  cells = [("key", "A"), ("trigger_mm", trigger), ("tolerance_mm", tolerance)].filter(
    ((_, value)) => keeps_blanks or value != ""
  )
  text = "{cells.map(it => it.0).join(",")}\n{cells.map(it => it.1).join(",")}"
  if trigger == "" and tolerance == "" {
    expect triggers_mistake(text) == "line 2: key A has neither a trigger nor a tolerance"
    return
  }

  goal = goals(text, Defaults { ..defaults, trigger: 1200 })[1]
  expect goal.trigger == if trigger == "" { 1200 } else { 400 }
  expect goal.near == if tolerance == "" { 20 } else { 15 }
}

test "a trigger that can't apply is refused" {
  expect triggers_mistake("key,trigger_mm\nQ,1") == "key Q has a trigger but no sweep"
  expect triggers_mistake("key,trigger_mm\nW,1\nW,2") == "line 3: key W is listed twice"
  expect triggers_mistake("key,trigger_mm\nW,3.6")
    == "key W only travels 3.500 mm, which is short of its trigger"
  expect triggers_mistake("key,trigger_mm,tolerance_mm\nW,1,0")
    == "line 2: tolerance_mm must be at least 0.001"
  expect triggers_mistake("key,trigger_mm,tolerance\nW,1,0.01")
    == "the column tolerance isn't key, trigger_mm or tolerance_mm"
}

test "an unknown column is refused even if the triggers file has no rows" {
  expect triggers_mistake("key,trigger_mm,tolerance\n")
    == "the column tolerance isn't key, trigger_mm or tolerance_mm"
}
