// Works out each helper's share of an answer. Nothing here is saved, so a share can't go stale.
import ./account { Member }
import ./steps { ShownStep }

// `percent` is rounded by itself, so that equal helpers get equal figures. An answer's may
// therefore add up to a little more or less than 100.
pub data Share { helper: Member, steps: Int, percent: Int }

// The forum's rule: credit counts only unretracted steps that someone other than the asker wrote.
// A step that a moderator has struck no longer counts either.
pub spec fn counts(step: ShownStep, asker_id: Str) -> Bool {
  step.retraction is none and step.author.id != asker_id and step.ruling?.is_struck != some(true)
}

pub spec fn is_fair(steps: [ShownStep], asker_id: Str, found: [Share]) -> Bool {
  counted = steps.filter(step => counts(step, asker_id))
  counted.all(step => is_listed(step, found))
    and found.all(share => is_right(share, counted))
    and has_nobody_twice(found)
}

spec fn is_listed(step: ShownStep, found: [Share]) -> Bool {
  any share in found { share.helper.id == step.author.id }
}

// The percentage is the nearest whole number to the true one, and a half goes up.
spec fn is_right(share: Share, counted: [ShownStep]) -> Bool {
  error = share.percent * counted.size - 100 * share.steps
  share.steps == counted.count(step => step.author.id == share.helper.id)
    and share.steps > 0
    and -counted.size < 2 * error <= counted.size
}

pub spec fn has_nobody_twice(found: [Share]) -> Bool {
  every i, a in found {
    every j, b in found { i == j or a.helper.id != b.helper.id }
  }
}

// The largest share comes first. Equal ones are in the order of their first steps.
pub fn shares(steps: [ShownStep], asker_id: Str) -> List<Share> {
  claim is_fair(steps, asker_id, result)

  // The asker never profits, and nobody gets less for doing as much.
  claim every share in result { share.helper.id != asker_id }
  claim every a in result {
    every b in result { a.steps < b.steps or a.percent >= b.percent }
  }

  earning = steps.filter(step => earns_credit(step, asker_id))
  prove earning == steps.filter(step => counts(step, asker_id))
  var found = List<Share>()
  for done, step in earning {
    invariant every earlier in earning[..done] { is_listed(earlier, found) }
    invariant every share in found { is_right(share, earning) and share.helper.id != asker_id }
    invariant has_nobody_twice(found)

    if found.any(share => share.helper.id == step.author.id) { continue }
    count = earning.count(other => other.author.id == step.author.id)
    found.push(Share { helper: step.author, steps: count, percent: percent(count, earning.size) })
  }

  found.sort_by(share => -share.steps)
  found
}

pub fn earns_credit(step: ShownStep, asker_id: Str) -> Bool {
  if step.author.id == asker_id { return false }
  step.retraction is none and not step.is_struck()
}

fn percent(part: Int, whole: Int) -> Int { (200 * part + whole) / (2 * whole) }
