// Crosses as they were saved while each had just one count. They're converted as they're read.
import time { Date }
import server/store
import ../share/shares { Percent, Seedlings }
import ./batches { Batches }
import ./stages { Cross, Dates, Parent, Side, Stage }

pub type StageV1 =
  | offered(by: Side)
  | dropped
  | agreed
  | called_off
  | handed_over
  | pollinated
  | failed
  | counted(Seedlings)
  | settled(Seedlings)

pub data CrossV1 {
  mother: Parent,
  father: Parent,
  began_on: Date,
  donor_percent: Percent,
  stage: StageV1,
  pollinated_on: Date? = none,
  dates: Dates? = none,
}

pub CrossV1 is store.Row

pub fn CrossV1.upgraded(take self) -> Cross {
  CrossV1 { mother, father, began_on, donor_percent, stage, pollinated_on, dates } = take self
  Cross { mother, father, began_on, donor_percent, stage: upgraded(stage), pollinated_on, dates }
}

// A count becomes batch 1, and the last.
fn upgraded(stage: StageV1) -> Stage {
  match stage {
    :offered(by) => :offered(by)
    :dropped => :dropped
    :agreed => :agreed
    :called_off => :called_off
    :handed_over => :handed_over
    :pollinated => :pollinated
    :failed => :failed
    :counted(count) => :counted(Batches { counts: [count], are_more_coming: false })
    :settled(count) =>
      :counted(Batches { counts: [count], confirmed_through: 1, are_more_coming: false })
  }
}

test "every stage keeps its name, apart from a confirmed count" (stage: StageV1) {
  expect upgraded(stage).name == if stage is :settled(_) { "counted" } else { stage.name }
}
