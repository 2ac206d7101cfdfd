import ../share/calendar { date }
import ./helpers/rows { anns_plant, bos_pollen }

fn suggested(use_by_dates: [Str], today: Str) -> List<Text> {
  var stock = List<(Text, Pollen)>()
  for i, use_by in use_by_dates { stock.push(("{i}", bos_pollen(use_by))) }
  suggest(stock, anns_plant(), date(today)).map(it => it.0)
}

test "pollen has to last until the day that the flower opens" {
  expect suggested(["2027-03-09", "2027-03-10"], "2027-03-01") == ["1"]
}

test "once the flower is open, the pollen has to last until today" {
  expect suggested(["2027-03-14", "2027-03-15"], "2027-03-15") == ["1"]
}

test "nothing is suggested after the flower's last day" {
  expect suggested(["2027-04-01"], "2027-03-20") == ["0"]
  expect suggested(["2027-04-01"], "2027-03-21").is_empty()
}

test "the soonest to expire comes first, and a tie keeps its order" {
  stock = ["9999-12-31", "2027-04-01", "2028-01-01", "2027-03-31", "2027-04-01"]
  expect suggested(stock, "2027-03-01") == ["3", "1", "4", "2", "0"]
  expect suggested([], "2027-03-01").is_empty()
}

test "each obstacle is named" {
  (pollen, plant, today) = (bos_pollen(), anns_plant(), date("2027-03-01"))
  expect obstacle(Pollen { ..pollen, donor_id: "ann" }, plant, today) is some(:same_owner)
  expect obstacle(Pollen { ..pollen, kind_id: "aerides" }, plant, today) is some(:not_wanted)
  expect obstacle(Pollen { ..pollen, promised: 1 }, plant, today) is some(:all_promised)
  expect obstacle(Pollen { ..pollen, is_withdrawn: true }, plant, today) is some(:pollen_withdrawn)
  expect obstacle(pollen, Plant { ..plant, is_withdrawn: true }, today) is some(:plant_withdrawn)
  expect obstacle(pollen, plant, date("2027-03-21")) is some(:flower_over)
  expect obstacle(bos_pollen("2027-02-28"), plant, today) is some(:expired)
  expect obstacle(bos_pollen("2027-03-09"), plant, today) is some(:expires_too_soon)
}
