const second = Origin { replica: "east", id: 2 }

// Returns whether the rule allows this edit, once east has a verdict for 2 and has forgotten 1.
fn is_allowed(make_edit: fn(edit Verdicts)) -> Bool {
  var before = Verdicts()
  before.forget("east", 1)
  before.remember(second, [0; 32], :committed(1))
  var after = copy before
  make_edit(edit after)
  after.keeps_verdicts_of(before)
}

test "a verdict can't be changed, or removed until it's forgotten" {
  expect not is_allowed(it => it.given.put(second, Given {
    fingerprint: [0; 32],
    verdict: :too_old(1),
  }))

  expect not is_allowed(it => it.given.remove(second))
  expect not is_allowed(it => it.forgotten.remove("east"))
  expect is_allowed(it => {
    it.forget("east", 2)
    it.given.remove(second)
  })
}
