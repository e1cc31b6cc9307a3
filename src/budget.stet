// Shares out the corrections that fit in memory.
import ./accuracy { Grade }

// How a key would do with some number of corrections.
pub data Outcome { cost: F64, grade: Grade }

// A key's outcomes with no corrections, with one, and so on.
pub type Outcomes = List<Outcome> where it.size > 0

// Taking a key up to `count` corrections, and the cost that each added one would save.
data Upgrade { key: Size, count: Size, gain_each: F64 }

// The fewest corrections with which a key reaches this grade, if any number does.
pub fn fewest_needed(outcomes: [Outcome], grade: Grade) -> Size? {
  outcomes.find_where(outcome => not outcome.grade.is_below(grade)).map(count => Size(count))
}

// Each key has an outcome for its count.
pub spec fn are_offered(counts: [Size], keys: [Outcomes]) -> Bool {
  counts.size == keys.size and every key, count in counts { count < keys[key].size }
}

// No key has a lower grade than it would with no corrections.
pub spec fn spoil_no_key(counts: [Size], keys: [Outcomes]) -> Bool {
  are_offered(counts, keys)
    and every key, count in counts { not keys[key][count].grade.is_below(keys[key][0].grade) }
}

// Returns how many corrections each key gets.
pub fn share_out(keys: [Outcomes], spare: Size) -> List<Size> {
  claim result.sum() <= spare
  claim are_offered(result, keys) and spoil_no_key(result, keys)
  claim never panics
  claim terminates

  var counts = List.filled(keys.size, Size(0)), left = spare
  raise_to(:good_everywhere, keys, edit counts, edit left)
  raise_to(:good_near_trigger, keys, edit counts, edit left)

  // What's left goes wherever it saves the most.
  var upgrades = Heap<Upgrade>()
  for key, outcomes in keys {
    if best_upgrade(key, outcomes, counts[key], left) is some(first) {
      upgrades.push(first, is_better)
    }
  }

  while upgrades.pop(is_better) is some(upgrade) {
    // Each turn spends some memory, or else drops an upgrade that no longer fits.
    decreases (
      left,
      upgrades.items().count(it => not (0 < it.count - (counts.get(it.key) else 0) <= left)),
    )
    invariant counts.sum() + left <= spare and spoil_no_key(counts, keys)
    invariant every it in upgrades.items() {
      it.key < keys.size
        and it.count < keys[it.key].size
        and not keys[it.key][it.count].grade.is_below(keys[it.key][0].grade)
    }

    key = upgrade.key
    added = upgrade.count - counts[key]
    if 0 < added <= left {
      counts[key] = upgrade.count
      left -= added
    }

    if best_upgrade(key, keys[key], counts[key], left) is some(next) {
      upgrades.push(next, is_better)
    }
  }

  counts
}

// Brings as many keys as it can up to this grade, by serving the least needy first.
fn raise_to(grade: Grade, keys: [Outcomes], edit counts: List<Size>, edit left: Size) {
  proved require spoil_no_key(counts, keys)
  claim spoil_no_key(counts, keys) and counts.sum() + left <= (old counts).sum() + old left

  var needs = List<(Size, Size)>()
  for key, outcomes in keys {
    invariant every need in needs {
      need.1 < keys.size
        and need.0 < keys[need.1].size
        and not keys[need.1][need.0].grade.is_below(keys[need.1][0].grade)
    }

    if not outcomes[counts[key]].grade.is_below(grade) { continue }
    if fewest_needed(outcomes, grade) is some(count) { needs.push((count, key)) }
  }

  for (count, key) in needs.sorted() {
    if count > left { break }
    counts[key] = count
    left -= count
  }
}

// An upgrade never ends at a lower grade than fewer corrections would give, even to lower its cost.
fn best_upgrade(key: Size, outcomes: [Outcome], count: Size, left: Size) -> Upgrade? {
  require count < outcomes.size
  claim if result is some(upgrade) { upgrade.key == key and count < upgrade.count < outcomes.size }
  claim if result is some(upgrade) { upgrade.count <= count + left }
  claim if result is some(upgrade) {
    not outcomes[upgrade.count].grade.is_below(outcomes[count].grade)
  }

  now = outcomes[count]
  var best: Upgrade? = none, best_grade = now.grade
  for larger in count + 1..min(outcomes.size, count + left + 1) {
    invariant not best_grade.is_below(now.grade)

    if outcomes[larger].grade.is_below(best_grade) { continue }
    best_grade = outcomes[larger].grade
    gain_each = (now.cost - outcomes[larger].cost) / F64(larger - count)
    if gain_each > (best?.gain_each else 0.0) { best = Upgrade { key, count: larger, gain_each } }
  }

  best
}

fn is_better(a: Upgrade, b: Upgrade) -> Bool { (-a.gain_each, a.key) < (-b.gain_each, b.key) }
