// These tests break each rule on purpose. The mutations never do, so nothing else would notice if
// a rule were weakened or removed.
import ../share/calendar
import ../share/shares { Seedlings }
import ./batches { Batches }
import ./helpers/rows { anns_plant, bos_pollen, confirmed, counted, cross_at }
import ./stages { Pod, Side, Stage }

fn sample_state() -> State {
  var sample = State {}
  sample.kinds.insert("vanda", Kind { name: "Vanda dearei", color: :yellow })
  sample.pollen.insert("pollen", bos_pollen())
  sample.plants.insert("plant", anns_plant())
  sample
}

// Returns whether the rules let `user_id` make this edit to the sample.
fn is_allowed(user_id: Str, role: Role = :member, make_edit: fn(edit State)) -> Bool {
  broken_rule(sample_state(), user_id, role, make_edit) is none
}

fn broken_rule(before: State, user_id: Str, role: Role, make_edit: fn(edit State)) -> Text? {
  now = calendar.date("2027-03-01").start_of_day()
  var after = copy before, tx = saved_state.fake_tx(user_id, now, role.rank())
  make_edit(edit after)

  // Unless the edit sees to the tally itself, this pays for one entry.
  if after.tallies.size() == 0 {
    after.tallies.put(user_id, Tally { day: calendar.day_of(now), entries: 1 })
  }

  saved_state.run_rules(before, after, edit tx)
  tx.broken_rule.map(error => Text(error.text()))
}

test "only staff can set someone else's name" {
  expect is_allowed("ann", db => db.names.put("ann", "Ann"))
  expect not is_allowed("bo", db => db.names.put("ann", "Ann"))
  expect is_allowed("bo", :secretary, db => db.names.put("ann", "Ann"))
}

test "nobody takes a name that reads like another's" {
  var before = sample_state()
  before.names.put("ann", "Ann Lim")
  before.names.put("bo", "Bo")
  before.names.put("namesake", "Bo")
  (id, role) = (each("bo", "new"), each(Role.member, Role.admin))
  expect broken_rule(before, id, role, db => db.names.put(id, " ann  LIM"))
    == "nobody takes a name that reads like another's"
  expect broken_rule(before, id, role, db => db.names.put(id, "Ann Lee")) is none
  expect broken_rule(before, "bo", role, db => db.names.put("bo", "BO")) is none
}

test "a new name has a letter, and nothing hidden, but an older one may stay" {
  var before = sample_state()
  before.names.put("bo", "bo\u{202e}")
  expect broken_rule(before, "cy", :admin, db => db.names.put(each("bo", "cy"), "123"))
    == "a new name has a letter, and nothing hidden"
  expect broken_rule(before, "bo", :member, db => db.names.put("bo", "bo\u{202e}")) is none
}

test "each member chooses whether they get mail" {
  expect is_allowed("ann", db => db.wants_no_mail.put("ann", true))
  expect not is_allowed("bo", :admin, db => db.wants_no_mail.put("ann", true))
}

test "a mark of being disabled follows the account" {
  expect not is_allowed("sec", :admin, db => db.disabled.put("ann", true))
}

test "an invitation's sender is only saved for an account that's invited" {
  expect broken_rule(sample_state(), "sec", :admin, db => db.inviters.put("ann", "sec"))
    == "an invitation keeps its last sender until it's used or gone"
}

test "only staff change the kinds, and none is removed" {
  (id, kind) = (each("vanda", "new"), Kind { name: "Vanda tessellata", color: :violet })
  expect is_allowed("sec", :secretary, db => db.kinds.put(id, kind))
  expect not is_allowed("ann", db => db.kinds.put(id, kind))
  expect not is_allowed("sec", :secretary, db => db.kinds.remove("vanda"))
}

test "only its donor lists or edits pollen" {
  (id, later) = (each("pollen", "new"), bos_pollen("2027-05-01"))
  expect is_allowed("bo", db => db.pollen.put(id, later))
  expect not is_allowed("ann", each(:member, :admin), db => db.pollen.put(id, later))
}

test "pollen keeps its donor and its kind, and is never removed" {
  taken = Pollen { ..bos_pollen(), donor_id: "ann" }
  expect not is_allowed(each("ann", "bo"), db => db.pollen.put("pollen", taken))
  expect not is_allowed("bo", db => db.pollen.put("pollen", Pollen {
    ..bos_pollen(),
    kind_id: "aerides",
  }))

  expect not is_allowed("bo", db => db.pollen.remove("pollen"))
}

test "only its grower posts or edits a plant" {
  var plant = anns_plant()
  plant.details.label = "Star"
  id = each("plant", "new")
  expect is_allowed("ann", db => db.plants.put(id, plant))
  expect not is_allowed("bo", each(:member, :admin), db => db.plants.put(id, plant))
}

test "a plant keeps its grower and its kind, and is never removed" {
  (taken, swapped) =
    (Plant { ..anns_plant(), grower_id: "bo" }, Plant { ..anns_plant(), kind_id: "vanda" })
  expect not is_allowed(each("ann", "bo"), db => db.plants.put("plant", taken))
  expect not is_allowed("ann", db => db.plants.put("plant", swapped))
  expect not is_allowed("ann", db => db.plants.remove("plant"))
}

test "staff can take a listing off the list, and other members can't" {
  role: Role = each(:member, :secretary)
  (pollen, plant) =
    (Pollen { ..bos_pollen(), is_withdrawn: true }, Plant { ..anns_plant(), is_withdrawn: true })
  expect is_allowed("cy", role, db => db.pollen.put("pollen", pollen)) == (role is :secretary)
  expect is_allowed("cy", role, db => db.plants.put("plant", plant)) == (role is :secretary)
}

// ## Crosses

// Saves the cross with none of a mutation's checks, and keeps its pollen's count in step.
fn force(edit db: State, cross: Cross) {
  db.crosses.put("cross", cross)
  _ = db.pollen.update("pollen", pollen => { pollen.promised = cross.portions() })
}

fn state_at(stage: Stage) -> State {
  var db = sample_state()
  force(edit db, cross_at(stage))
  db
}

// Returns the name of the first rule that stops this person from turning `was` into `next`.
fn stops_change(user_id: Str, was: Cross, next: Cross) -> Text? {
  var before = sample_state()
  force(edit before, was)
  broken_rule(before, user_id, :admin, db => force(edit db, next))
}

// The same, from the plain cross at that stage.
fn stops(user_id: Str, stage: Stage, next: Cross) -> Text? {
  stops_change(user_id, cross_at(stage), next)
}

test "only its two people change a cross, and its parents stay" {
  rule = "only its two people change a cross"
  expect stops(each("ann", "bo"), :agreed, cross_at(:called_off)) is none
  expect stops("cy", :agreed, cross_at(each(:called_off, :handed_over))) == rule
  var swapped = cross_at(:agreed)
  if each(true, false) { swapped.mother.owner_id = "cy" } else { swapped.father.label = "Another" }
  expect stops("bo", :agreed, swapped) == rule
  expect broken_rule(state_at(:dropped), "ann", :member, db => db.crosses.remove("cross")) == rule
}

test "a cross is between its listings' owners" {
  var cross = cross_at(:offered(:grower))
  expect is_allowed("ann", db => force(edit db, cross))
  cross.father.owner_id = each("ann", "cy")
  expect not is_allowed("ann", db => force(edit db, cross))
}

test "it takes both people to agree on shares" {
  (rule, asked) = ("it takes both people to agree on shares", Stage.offered(:grower))
  expect stops("bo", asked, cross_at(:agreed)) is none
  expect stops("ann", asked, cross_at(each(:agreed, :pollinated))) == rule
  expect stops("bo", asked, Cross { ..cross_at(:agreed), donor_percent: 90 }) == rule
  expect stops("bo", asked, Cross { ..cross_at(asked), donor_percent: 90 }) == rule
  expect stops("bo", :dropped, cross_at(:agreed)) == rule
  expect not is_allowed("ann", db => force(edit db, cross_at(:agreed)))
}

test "shares can't change after both agree" {
  rule = "shares can't change after both agree"
  stage: Stage = each(:agreed, :called_off, :handed_over, :pollinated, :failed, counted(5))
  expect stops("ann", stage, Cross { ..cross_at(stage), donor_percent: 29 }) == rule
  expect stops("ann", stage, cross_at(each(:offered(:grower), :dropped))) == rule
}

test "a portion that's been handed over stays used" {
  expect stops("ann", :agreed, cross_at(:called_off)) is none
  expect stops("ann", each(:handed_over, :failed), cross_at(each(:agreed, :called_off)))
    == "a portion that's been handed over stays used"
}

test "a portion is only used for good on its donor's word" {
  expect stops("bo", :agreed, cross_at(:handed_over)) is none
  expect stops("ann", :agreed, cross_at(each(:handed_over, :pollinated, :failed, counted(5))))
    == "a portion is only used for good on its donor's word"
}

test "nobody agrees on pollen that won't last" {
  var before = state_at(:offered(:grower))
  (opens, use_by) = each(("2027-03-10", "2027-03-09"), ("2027-02-20", "2027-02-28"))
  before.pollen.put("pollen", bos_pollen(use_by))
  _ = before.plants.update("plant", plant => { plant.details.opens = calendar.date(opens) })
  expect broken_rule(before, "bo", :member, db => force(edit db, cross_at(:agreed)))
    == "nobody agrees on pollen that won't last"
}

// A cross that was pollinated on 10 February. The two days are in February too, unless they're 0.
fn with_pod(stage: Stage, harvested: Int, sown: Int) -> Cross {
  days = [10, harvested, sown].map(day => Date.parse("2027-02-{day.zero_pad(2)}"))
  Cross {
    ..cross_at(stage),
    pollinated_on: days[0],
    pod: Pod { harvested_on: days[1], sown_on: days[2] },
  }
}

test "a pod's dates are in order, on an unfinished cross" {
  rule = "a pod's dates are in order, on an unfinished cross"
  bare = with_pod(:pollinated, 0, 0)
  for (harvested, sown) in [(10, 10), (12, 0), (0, 12)] {
    expect stops_change("ann", bare, with_pod(:pollinated, harvested, sown)) is none
  }

  for (harvested, sown) in [(9, 0), (0, 9), (13, 12)] {
    expect stops_change("ann", bare, with_pod(:pollinated, harvested, sown)) == rule
  }

  tomorrow = calendar.date("2027-03-02")
  for pod in [Pod { harvested_on: tomorrow }, Pod { sown_on: tomorrow }] {
    expect stops_change("ann", bare, Cross { ..bare, pod }) == rule
  }

  for stage in [Stage.failed, confirmed(5)] {
    expect stops_change("ann", with_pod(stage, 0, 0), with_pod(stage, 12, 0)) == rule
  }

  expect stops("ann", counted(5), Cross { ..with_pod(counted(5), 12, 0), pollinated_on: none })
    == rule
}

fn corrected(cross: Cross, day: Str) -> Cross {
  Cross { ..cross, pollinated_on: calendar.date(day) }
}

test "a pollination's day is only corrected alone, and in order" {
  rule = "a pollination's day is only corrected alone, and in order"
  (harvested, sown, latest, too_late) = each(
    (0, 0, "2027-03-01", "2027-03-02"),
    (12, 14, "2027-02-12", "2027-02-13"),
    (0, 14, "2027-02-14", "2027-02-15"),
  )

  was = Cross { ..with_pod(counted(5), harvested, sown), began_on: calendar.date("2027-02-05") }
  for day in ["2027-02-05", latest] {
    expect stops_change("ann", was, corrected(was, day)) is none
    expect stops_change("bo", was, corrected(was, day))
      == "only the grower records what comes of the pollen"
  }

  for next in [
    corrected(was, "2027-02-04"),
    corrected(was, too_late),
    Cross { ..was, pollinated_on: none },
    Cross { ..corrected(was, latest), stage: counted(6) },
  ] {
    expect stops_change("ann", was, next) == rule
  }

  for other in [
    Cross { ..was, stage: :failed },
    Cross { ..was, stage: confirmed(5) },
    Cross { ..was, pollinated_on: none },
  ] {
    expect stops_change("ann", other, corrected(other, latest)) == rule
  }
}

test "the donor can't record a pod's date, and nobody can clear one" {
  expect stops_change("bo", with_pod(counted(5), 0, 0), with_pod(counted(5), 12, 0))
    == "only the grower records what comes of the pollen"
  cleared = each(with_pod(:pollinated, 0, 13), with_pod(:pollinated, 12, 0))
  expect stops_change("ann", with_pod(:pollinated, 12, 13), cleared)
    == "a cross never goes back to an earlier stage"
}

// A cross that expects more batches than these, unless you say otherwise.
fn with_batches(
  counts: List<Seedlings?>,
  confirmed_through: Size = 0,
  are_more_coming: Bool = true,
) -> Cross {
  cross_at(:counted(Batches { counts, confirmed_through, are_more_coming }))
}

test "a confirmed batch never changes" {
  (rule, stage) = ("a confirmed batch never changes", with_batches([none, 7, 4], 2).stage)
  expect stops("ann", stage, with_batches([none, 7, 5, 9], 2)) is none
  changed = each(
    with_batches([none, 8, 4], 2),
    with_batches([none, none, 4], 2),
    with_batches([1, 7, 4], 2),
    with_batches([none, 7, 4], 0),
  )

  user_id = each("ann", "bo")
  expect stops(user_id, stage, changed) == rule

  // An earlier rule refuses this first, but this one doesn't count on that.
  expect stops(user_id, stage, cross_at(:failed)) == "a cross never goes back to an earlier stage"
  expect not rules.keeps_confirmed_batches(cross_at(stage), cross_at(:failed))
}

test "only the donor confirms batches, oldest first" {
  (rule, stage) =
    ("only the donor confirms batches, oldest first", with_batches([none, 7, 4]).stage)
  expect stops("bo", stage, with_batches([none, 7, 4], 2)) is none
  expect stops("ann", stage, with_batches([none, 7, 4], 2)) == rule
  expect stops("bo", stage, with_batches([none, 7, 4], each(1, 3))) == rule
  expect stops("bo", stage, with_batches([none, 8, 4], 2)) == rule
  expect stops(each("ann", "bo"), :pollinated, cross_at(confirmed(5))) == rule
}

test "a batch's number is never reused" {
  (rule, stage) = ("a batch's number is never reused", with_batches([7, none, 4]).stage)
  expect stops("ann", stage, with_batches([7, none, none, 2])) is none
  expect stops("ann", stage, each(with_batches([7, none]), with_batches([7, 2, 4]))) == rule
}

test "only a late batch reopens a cross" {
  rule = "only a late batch reopens a cross"
  expect stops("ann", confirmed(5), with_batches([5, 3], 1)) is none
  expect stops("ann", confirmed(5), with_batches([5], 1)) == rule
  expect stops("ann", counted(5), with_batches([6])) == rule
  expect stops("ann", :failed, with_batches([])) == rule
}

test "a cross that was called off isn't agreed again on one person's word" {
  next = cross_at(each(:agreed, :handed_over))
  expect stops(each("ann", "bo"), :called_off, next) == "it takes both people to agree on shares"

  // The rule about dates doesn't count on that one.
  (db, too_late) = (state_at(:called_off), calendar.date("2027-04-02"))
  expect not rules.is_agreed_in_time(db, cross_at(:called_off), next, too_late)
}

test "a cross that has ended stays as it is" {
  rule = "a cross that has ended stays as it is"
  expect stops("ann", :dropped, cross_at(:offered(:grower))) == rule
  expect stops("bo", :dropped, Cross { ..cross_at(:dropped), donor_percent: 90 }) == rule
  backdated = Cross { ..cross_at(:called_off), pollinated_on: calendar.date("2027-03-01") }
  expect stops("ann", :called_off, backdated) == rule
}

test "a cross never goes back to an earlier stage" {
  rule = "a cross never goes back to an earlier stage"
  expect stops(each("ann", "bo"), :pollinated, cross_at(:handed_over)) == rule
  expect stops("ann", each(:failed, counted(5)), cross_at(each(:handed_over, :pollinated))) == rule
  expect stops("ann", counted(5), cross_at(:failed)) == rule
}

test "only the grower records what comes of the pollen" {
  rule = "only the grower records what comes of the pollen"
  stage = with_batches([5]).stage
  recorded =
    each(with_batches([6]), with_batches([none]), with_batches([5, 3]), cross_at(counted(5)))
  expect stops("ann", stage, recorded) is none
  expect stops("bo", stage, recorded) == rule
  expect stops("bo", :handed_over, cross_at(each(:pollinated, :failed))) == rule
  redated = Cross { ..cross_at(confirmed(5)), pollinated_on: calendar.date("2027-03-01") }
  expect stops("bo", counted(5), redated) == rule
}

test "an offer is for the dates that its maker saw" {
  (rule, day) = ("an offer is for the dates that its maker saw", calendar.date("2027-03-15"))
  (maker, other) = each((Side.grower, "bo"), (Side.donor, "ann"))
  var before = state_at(:offered(maker)), plant = anns_plant(), pollen = bos_pollen()
  (field, editor) = each(("opens", "ann"), ("closes", "ann"), ("use_by", "bo"))
  match field {
    "opens" => plant.details.opens = day
    "closes" => plant.details.closes = day
    else => pollen.details.use_by = day
  }

  before.plants.put("plant", plant)
  before.pollen.put("pollen", pollen)
  expect broken_rule(before, other, :member, db => force(edit db, cross_at(:agreed)))
    == if editor == other { some(rule) } else { none }

  for_old_dates = cross_at(:offered(if maker is :grower { :donor } else { :grower }))
  expect broken_rule(before, other, :member, db => force(edit db, for_old_dates)) == rule
}

test "a cross that's pollinated or has ended keeps its dates" {
  rule = "a cross that's pollinated or has ended keeps its dates"
  cases: List<(Stage, Stage, Bool)> = [
    (:offered(:donor), :dropped, true),
    (:agreed, :called_off, true),
    (:handed_over, :pollinated, true),
    (:handed_over, :failed, true),
    (:pollinated, :pollinated, false),
    (:pollinated, :failed, false),
    (:failed, counted(5), false),
  ]

  for (from, to, takes_listed_dates) in cases {
    var before = state_at(from)
    _ = before.pollen.update("pollen", it => { it.details.use_by = calendar.date("2028-04-01") })
    kept = cross_at(to)
    redated = Cross { ..kept, dates: before.listed_dates(kept) }
    (right, wrong) = if takes_listed_dates { (redated, kept) } else { (kept, redated) }
    expect broken_rule(before, "ann", :member, db => force(edit db, right)) is none
    expect broken_rule(before, "ann", :member, db => force(edit db, wrong)) == rule
  }
}

test "an upgrade may give an older cross its listings' dates, and do nothing else to it" {
  cross = cross_at(each(:offered(:grower), :dropped, :agreed, counted(5), confirmed(5)))
  var before = sample_state()
  force(edit before, Cross { ..cross, dates: none })
  expect broken_rule(before, "", :member, db => force(edit db, cross)) is none

  day = calendar.date("2027-07-20")
  redated = Cross { ..cross, dates: Dates { opens: day, closes: day, use_by: day } }
  wrong = each(redated, Cross { ..cross, donor_percent: 90 })
  expect broken_rule(before, "", :member, db => force(edit db, wrong)) is not none
  force(edit before, redated)
  expect broken_rule(before, "", :member, db => force(edit db, cross)) is not none
}

const named_stages: List<(Text, Stage)> = [
  ("asked", :offered(:grower)),
  ("offered", :offered(:donor)),
  ("dropped", :dropped),
  ("agreed", :agreed),
  ("called_off", :called_off),
  ("handed_over", :handed_over),
  ("pollinated", :pollinated),
  ("failed", :failed),
  ("counted_5", counted(5)),
  ("counted_6", counted(6)),
  ("confirmed_5", confirmed(5)),
  ("confirmed_6", confirmed(6)),
]

fn reachable(user_id: Str, from: Stage) -> Text {
  named_stages
    .filter(it => it.1 != from and stops(user_id, from, cross_at(it.1)) is none)
    .map(it => it.0)
    .join(" ")
}

// The tests above each try a few bad changes. This tries every pair of stages, so it also finds
// one that slips between two rules.
test "together, the rules let each person move a cross to just these stages" {
  cases: List<(Stage, Text, Text)> = [
    (:offered(:grower), "dropped", "offered dropped agreed"),
    (:offered(:donor), "asked dropped agreed", "dropped"),
    (:dropped, "", ""),
    (:agreed, "called_off", "called_off handed_over"),
    (:called_off, "", ""),
    (:handed_over, "pollinated failed counted_5 counted_6", ""),
    (:pollinated, "failed counted_5 counted_6", ""),
    (:failed, "counted_5 counted_6", ""),
    (counted(5), "counted_6", "confirmed_5"),
    (confirmed(5), "", ""),
  ]

  for (stage, growers, donors) in cases {
    expect (reachable("ann", stage), reachable("bo", stage)) == (growers, donors)
    expect reachable("cy", stage) == ""
  }
}

test "each agreed cross takes one portion" {
  rule = "each agreed cross takes one portion"
  agree = cross_at(:agreed)
  expect broken_rule(
    state_at(:offered(:grower)),
    "bo",
    :member,
    db => db.crosses.put("cross", agree),
  ) == rule
  expect broken_rule(state_at(:agreed), "bo", :member, db => db.pollen.put("pollen", bos_pollen()))
    == rule
}

test "only its two people add to a cross's history" {
  var before = state_at(:agreed)
  entry = Entry { author_id: "ann", at: Moment.epoch(), what: :said("Saturday?") }
  before.history.insert(("cross", "1"), Private("cross", entry))
  later = Private("cross", Entry { ..entry, what: :said("Sunday?") })
  expect broken_rule(before, "ann", :member, db => db.history.put(("cross", "2"), later)) is none
  expect broken_rule(before, "cy", :admin, db => db.history.put(("cross", "2"), later)) is not none
  expect broken_rule(before, "ann", :member, db => db.history.put(("cross", "1"), later))
    is not none
  expect broken_rule(before, "ann", :member, db => db.history.remove(("cross", "1"))) is not none
}

// ## Allowances

test "nobody lists more than their allowance" {
  rule = "nobody lists more than their allowance"
  var full = sample_state()
  for i in 1..2_000 {
    full.pollen.insert("pollen {i}", bos_pollen())
    full.plants.insert("plant {i}", anns_plant())
  }

  expect broken_rule(full, "bo", :member, db => db.pollen.put("new", bos_pollen())) == rule
  expect broken_rule(full, "ann", :member, db => db.plants.put("new", anns_plant())) == rule
  expect broken_rule(full, "bo", :member, db => db.pollen.put("pollen", bos_pollen("2027-05-01")))
    is none

  var plant = anns_plant()
  plant.details.wanted = List.filled_by(each(100, 101), i => "kind {i}")
  expect is_allowed("ann", db => db.plants.put("plant", plant))
    == (plant.details.wanted.size == 100)
}

test "nobody sends more in a day than their allowance" {
  rule = "nobody sends more in a day than their allowance"
  day = calendar.date("2027-03-01")
  entry = Entry { author_id: "bo", at: Moment.epoch(), what: :said("Saturday?") }
  cases: List<(Size, Size, Bool)> = [
    (0, 1, true), (199, 200, true), (200, 201, false), (5, 5, false), (5, 1, false),
  ]
  for (was, new, is_fair) in cases {
    var before = state_at(:agreed)
    before.tallies.put("bo", Tally { day, entries: was })
    broken = broken_rule(before, "bo", :member, db => {
      db.history.insert(("cross", "1"), Private("cross", entry))
      db.tallies.put("bo", Tally { day, entries: new })
    })

    expect broken == if is_fair { none } else { some(rule) }
  }

  expect not is_allowed("ann", :admin, db => db.tallies.put("bo", Tally { day, entries: 200 }))
}

test "a step forward adds its line for free, but a correction or a further batch doesn't" {
  entry = Entry { author_id: "ann", at: Moment.epoch(), what: :moved(:end_batches) }
  one_batch = with_batches([5]).stage
  cases: List<(Stage, Cross, Bool)> = [
    (:pollinated, with_batches([5]), true),
    (one_batch, cross_at(counted(5)), true),
    (one_batch, with_batches([6]), false),
    (one_batch, with_batches([none]), false),
    (one_batch, with_batches([5, 3], are_more_coming: false), false),
  ]

  for (stage, next, is_free) in cases {
    var before = state_at(stage)
    before.tallies.put("ann", Tally { day: calendar.date("2027-03-01"), entries: 200 })
    broken = broken_rule(before, "ann", :member, db => {
      force(edit db, next)
      db.history.insert(("cross", "1"), Private("cross", entry))
    })

    expect broken
      == if is_free { none } else { some("nobody sends more in a day than their allowance") }
  }
}
