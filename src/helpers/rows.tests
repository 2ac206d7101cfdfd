// Listings and crosses as they're saved, for tests that need no server.
import ../../share/calendar { date }
import ../../share/shares { Seedlings }
import ../batches { Batches }
import ../listings { Plant, PlantDetails, Pollen, PollenDetails }
import ../stages { Cross, Dates, Parent, Stage }

// Ann's plant flowers from the 10th to the 20th of March, and she wants Vanda pollen for it.
pub fn anns_plant() -> Plant {
  details = PlantDetails {
    opens: date("2027-03-10"),
    closes: date("2027-03-20"),
    wanted: ["vanda"],
  }

  Plant { grower_id: "ann", kind_id: "aerides", details }
}

pub fn bos_pollen(use_by: Str = "2027-04-01") -> Pollen {
  Pollen { donor_id: "bo", kind_id: "vanda", details: PollenDetails { use_by: date(use_by) } }
}

// Ann's plant and Bo's pollen, with 30% for Bo.
pub fn cross_at(stage: Stage) -> Cross {
  Cross {
    mother: Parent { listing_id: "plant", owner_id: "ann", kind_id: "aerides", label: "" },
    father: Parent { listing_id: "pollen", owner_id: "bo", kind_id: "vanda", label: "" },
    began_on: date("2027-03-01"),
    donor_percent: 30,
    stage,
    dates: Dates {
      opens: date("2027-03-10"),
      closes: date("2027-03-20"),
      use_by: date("2027-04-01"),
    },
  }
}

// A cross that has had one batch, which is the last and is waiting.
pub fn counted(seedlings: Seedlings) -> Stage {
  :counted(Batches { counts: [seedlings], are_more_coming: false })
}

// The same, once the donor has confirmed it.
pub fn confirmed(seedlings: Seedlings) -> Stage {
  :counted(Batches { counts: [seedlings], confirmed_through: 1, are_more_coming: false })
}
