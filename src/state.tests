// These tests break each rule on purpose. The mutations never do, so nothing else would notice if
// a rule were weakened or removed.
import ./matching { anns_plant, bos_pollen }

fn sample_state() -> State {
  var sample = State {}
  sample.kinds.insert("vanda", Kind { name: "Vanda dearei", color: :yellow })
  sample.pollen.insert("pollen", bos_pollen())
  sample.plants.insert("plant", anns_plant())
  sample
}

// Returns whether the rules let `user_id` make this edit to the sample.
fn is_allowed(user_id: Str, role: Role = :member, make_edit: fn(edit State)) -> Bool {
  before = sample_state()
  var after = copy before, tx = saved_state.fake_tx(user_id, Moment.epoch(), role.rank())
  make_edit(edit after)
  saved_state.run_rules(before, after, edit tx)
  tx.broken_rule is none
}

test "only staff can set someone else's name" {
  expect is_allowed("ann", db => db.names.put("ann", "Ann"))
  expect not is_allowed("bo", db => db.names.put("ann", "Ann"))
  expect is_allowed("bo", :secretary, db => db.names.put("ann", "Ann"))
}

test "only staff change the kinds, and none is removed" {
  (id, kind) = (each("vanda", "new"), Kind { name: "Vanda tessellata", color: :violet })
  expect is_allowed("sec", :secretary, db => db.kinds.put(id, kind))
  expect not is_allowed("ann", db => db.kinds.put(id, kind))
  expect not is_allowed("sec", :secretary, db => db.kinds.remove("vanda"))
}

test "only its donor lists or edits pollen" {
  (id, later) = (each("pollen", "new"), bos_pollen("2027-05-01"))
  expect is_allowed("bo", db => db.pollen.put(id, later))
  expect not is_allowed("ann", each(:member, :admin), db => db.pollen.put(id, later))
}

test "pollen keeps its donor and its kind, and is never removed" {
  taken = Pollen { ..bos_pollen(), donor_id: "ann" }
  expect not is_allowed(each("ann", "bo"), db => db.pollen.put("pollen", taken))
  expect not is_allowed("bo", db => db.pollen.put("pollen", Pollen {
    ..bos_pollen(),
    kind_id: "aerides",
  }))

  expect not is_allowed("bo", db => db.pollen.remove("pollen"))
}

test "only its grower posts or edits a plant" {
  var plant = anns_plant()
  plant.details.label = "Star"
  id = each("plant", "new")
  expect is_allowed("ann", db => db.plants.put(id, plant))
  expect not is_allowed("bo", each(:member, :admin), db => db.plants.put(id, plant))
}

test "a plant keeps its grower and its kind, and is never removed" {
  (taken, swapped) =
    (Plant { ..anns_plant(), grower_id: "bo" }, Plant { ..anns_plant(), kind_id: "vanda" })
  expect not is_allowed(each("ann", "bo"), db => db.plants.put("plant", taken))
  expect not is_allowed("ann", db => db.plants.put("plant", swapped))
  expect not is_allowed("ann", db => db.plants.remove("plant"))
}
