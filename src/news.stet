// Telling members by email that something needs them, since pollen won't wait until they next look.
// Their news is gathered for a while and sent as one mail, which has links but nothing that a
// member has typed, since it goes out under the society's address.
import json { Json }
import smtp
import time { Date }
import server/backend { Tx, User }
import server/jobs
import server/mail
import ../share/calendar
import ./access
import ./account_mail
import ./kinds
import ./listings { Plant, Pollen }
import ./mail_settings { Mailer }
import ./matching
import ./rules
import ./stages { Cross }
import ./state { Digest, News, State, database }

const gathering_time = 15m

export query is_wanted(user: User, db: State) -> Bool { not db.wants_no_mail.has(user.id) }

export mutation set_wanted(user: User, edit db: State, is_wanted: Bool) {
  if is_wanted { db.wants_no_mail.remove(user.id) } else { db.wants_no_mail.put(user.id, true) }
}

// ## Gathering

pub fn tell(edit db: State, member_id: Str, news: News, now: Moment) {
  claim every member: Text {
    every id: Text {
      rules.has_news_of(db, member, id)
        == (rules.has_news_of(old db, member, id) or (member == member_id and news == :cross(id)))
    }
  }

  var digest = db.digests.get(member_id) else Digest { due: now + gathering_time }
  if digest.news.has(news) { return }
  digest.news.push(news)
  db.digests.put(member_id, digest)
}

// What an edit has done to one of the two dates that decide whether pollen lasts until a flower
// opens.
pub type DateEdit =
  | opening(plant_id: Text, was: Date, new: Date)
  | use_by(pollen_id: Text, was: Date, new: Date)

// Only a later flower or an earlier use-by date can spoil a cross.
fn DateEdit.can_spoil(self) -> Bool {
  match self {
    :opening(_, was, new) => new > was
    :use_by(_, was, new) => new < was
  }
}

// Whether this cross's pollen would have lasted until its flower opened, and now won't.
fn DateEdit.spoils(self, db: State, cross: Cross) -> Bool {
  match self {
    :opening(plant_id, was, new) =>
      cross.mother.listing_id == plant_id and was <= db.pollen_of(cross).details.use_by < new
    :use_by(pollen_id, was, new) =>
      cross.father.listing_id == pollen_id and new < db.plant_of(cross).details.opens <= was
  }
}

// Tells the other person in each of the member's agreed crosses that their edit has spoiled.
pub fn warn_partners(edit db: State, user: User, change: DateEdit, now: Moment) {
  if not change.can_spoil() { return }  // This spares most edits the walk through the crosses.
  ids = access.own_cross_ids(db, user)
  for done, id in ids {
    invariant every it in ids[..done] { is_told_if_spoiled(db, user, change, it) }
    invariant rules.tells_only_the_two(old db, db)

    (cross, side) = access.cross(db, user, id)
    if cross.stage.awaits_pollination() and change.spoils(db, cross) {
      tell(edit db, cross.partner_of(side), :cross(id), now)
    }
  }
}

// This is only a step towards `rules.tells_of_lost_chance`, which calls none of this code.
spec fn is_told_if_spoiled(db: State, user: User, change: DateEdit, id: Str) -> Bool {
  cross = db.crosses.row(id) else return true
  side = cross.side_of(user.id) else return true
  if cross.stage.awaits_pollination() and change.spoils(db, cross) {
    rules.has_news_of(db, cross.partner_of(side), id)
  }
}

// Tells the growers of the plants that some new pollen suits.
pub fn announce(edit db: State, pollen: Pollen, now: Moment) {
  for (plant_id, plant) in plants_for(db, pollen, calendar.day_of(now)) {
    tell(edit db, plant.grower_id, :new_pollen(plant_id), now)
  }
}

pub fn plants_for(db: State, pollen: Pollen, today: Date) -> List<(Text, Plant)> {
  not_over = db.plants.all_by(it => it.closes).from(today.day_number()).to_list()
  not_over.filter(it => matching.obstacle(pollen, it.1, today) is none)
}

// ## Sending

// A line links to the screen at /SECTION/ID.
pub data Line { text: Text, section: Text, id: Text }

data Letter { member_id: Text, lines: List<Line> }

Line is Json { is_saved = true }
Letter is Json { is_saved = true }

data Letters {}

Letters is jobs.Queue {
  name = "news"
  Value = Letter
}

// Turns each digest into a letter when it's due, until the server stops.
pub fn write_letters() {
  jobs.when_due(database, db => db.digests.times(it => it.due), write_letter)
}

fn write_letter(edit db: State, edit tx: Tx, member_id: Str) {
  digest = db.digests.get(member_id) else panic("a digest that's due is there")
  db.digests.remove(member_id)
  lines = lines_for(db, digest.news, tx.now)
  if lines.is_empty() or db.wants_no_mail.has(member_id) { return }
  Letters {}.add(edit tx, member_id, Letter { member_id, lines })
}

pub fn lines_for(db: State, all_news: [News], now: Moment) -> List<Line> {
  today = calendar.day_of(now)
  stock = db.pollen.all_by(it => it.use_by).from(today.day_number()).values()
  all_news.filter_map(news => line_for(db, news, stock, today))
}

// Returns none for news that has gone stale.
fn line_for(db: State, news: News, stock: [Pollen], today: Date) -> Line? {
  match news {
    :cross(id) => {
      cross = try db.crosses.get(id)
      (mother, father) =
        (kinds.name_of(db, cross.mother.kind_id), kinds.name_of(db, cross.father.kind_id))
      Line {
        text: "There's news about your cross of {mother} with {father}.",
        section: "crosses",
        id,
      }
    }
    :new_pollen(plant_id) => {
      plant = try db.plants.get(plant_id)
      if not stock.any(pollen => matching.obstacle(pollen, plant, today) is none) { return none }
      kind = kinds.name_of(db, plant.kind_id)
      Line { text: "There's pollen for your {kind}.", section: "plants", id: plant_id }
    }
  }
}

// Sends the letters until the server stops. account_mail logs what's wrong with the settings.
pub fn send_letters() {
  (mailer, site_url) = account_mail.read_settings() catch _ { return }
  Letters {}.run_calls(database, :one_peer, job => send(mailer, site_url, job))
}

fn send(mailer: Mailer, site_url: Href, job: jobs.Job<Letter>) {
  member = database.members().get(job.value.member_id) else return

  // A letter may have waited days for the relay, so this is asked again at each try.
  if member.disabled or database.state().wants_no_mail.has(member.id) { return }
  address = smtp.Address.parse_international(member.name) else return
  letter = smtp.Mail {
    sender: smtp.Mailbox { name: "Pollen for My Orchid", address: mailer.sender },
    to: [smtp.Mailbox { name: "", address }],
    subject: "News about your orchids",
    text: text_of(job.value, site_url),
  }

  with mail.Transport = mailer.relay {
    jobs.require_sent(mail.try_send(job.idempotency_key, letter))
  }
}

fn text_of(letter: Letter, site_url: Href) -> Text {
  var text = ""
  for line in letter.lines {
    link: Href = "{site_url}/{line.section}/{line.id}"
    text.add("{line.text}\n{link}\n\n")
  }

  settings_link: Href = "{site_url}/account"
  "{text}You can stop these emails at {settings_link}\n"
}
