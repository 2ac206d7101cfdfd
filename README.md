# Pollen for My Orchid

A web app for orchid growers in Singapore. Members list the pollen that they've saved, and post plants that are about to flower. The app suggests donors whose pollen will last, soonest to expire first. The two people agree on shares, arrange the hand-over in private, follow the pod, and have the seedlings divided batch by batch. Members are emailed about their crosses, and about new pollen for their plants.

[SPEC.md](SPEC.md) is the brief, and [NOTES.md](NOTES.md) has the rules.

## Starting it
It's written in Stet. The tests and `--watch` need Node 22.15 or later, a few tests need Chromium, and most of the scripts need Python.

    ADMIN_EMAIL=you@example.com ADMIN_PASSWORD=a-long-password stet run --watch

Open http://127.0.0.1:8081 and sign in as that admin. Under your name, **Kinds of orchid** starts the society's list, and **People** is where you make someone its secretary. Anyone else can join with a code that's mailed to them, which `stet run` prints. The built server also starts with no settings, but nobody can join until it can send mail, and nothing can be listed until an admin or a secretary has added a kind. Admins can demote or disable each other.

Disabling or demoting someone withdraws every unused invitation that they were the last to send. That has two limits, so look through **People** when you remove someone:
- An account that's already in use stays, even if they invited it.
- So does an invitation that was sent before this release, since its sender wasn't saved. Sending it again saves that.

Nobody can take another member's name, or choose one with hidden characters. But letters of other alphabets count as different even where they look alike, so "Аdmin" with a Cyrillic А is accepted beside "Admin". Names that were saved before this release stay too, and one of those may look like another's.

    stet prove --thorough
    stet test --thorough --scripts
    stet accept     # after a change to the saved types

## What's proved
These take the word of Stet's libraries that the store saves and finds rows correctly, and that they know who is signed in. They say nothing of a request that panics, which saves nothing. They're all about the server: that the page shows what it's sent, and sends back what it showed, is only tested.

**For every change that the server can make.** It also checks these each time that it saves.
- A portion is only promised while there's one left. Each agreed cross takes one, which is only used for good when its donor records the hand-over, and then stays used.
- Shares are agreed, and a portion is taken, only when one person accepts the other's offer as it stands. The shares never change after that.
- An offer saves the flowering dates and the use-by date as they're listed. It can't be accepted while the accepting person's own dates differ from those.
- When a cross is pollinated, or ends before that, it saves its flowering and use-by dates for good.
- Nobody agrees on pollen that, as listed at that moment, has expired or expires before the flower opens.
- A cross that was dropped or called off stays as it is. Any other finished cross is only reopened by a late batch, and only a further batch undoes "no more are coming". Apart from that, no cross goes back to an earlier stage.
- Only the grower records or corrects the pollination, the pod's dates, the batches, or that none or no more are coming.
- Only the donor confirms a batch, as it stands and oldest first. It and its two parts never change after that.
- A batch's number is never reused, and a removed batch stays removed.
- The day of a pollination can only be corrected if one was recorded and the cross is unfinished. The new day is from the first offer to today, and not after the harvest or the sowing. It's never cleared, and nothing else in the cross changes with it.
- A pod's dates only change while a pollinated cross is unfinished, and then the pollination, the harvest, the sowing and today are in order.
- Only its two people change a cross or add to its history. A cross is never erased, its history is never rewritten, and its people and parent plants never change.
- Only its owner edits a listing, though the secretary or an admin can take one off the list. Only the secretary or an admin changes the kinds, or someone else's name.
- No account takes a name that the app counts as the same as another's. No account takes a name that fails the app's test for a letter and nothing hidden. Which names count as the same, and which pass that test, is only tested.
- Nobody adds more listings, crosses or lines of history than their allowance. A step that moves a cross forward, such as its first batch or a confirmation, may add one line without counting. That the allowances are the numbers in NOTES.md is only tested.

There's one exception: when the server starts, it gives an older cross that has no saved dates those of its listings, and changes nothing else in it. These rules are about changes, so they don't vouch for what an earlier release saved. In that data, a start only checks that the portions add up.

**For the news that's gathered for a member's next mail.** Writing and sending that mail is only tested.
- When either person's change puts an agreed or handed-over cross's use-by date before its flower opens, and it wasn't before, that cross is in the other's news. That other edits bring no news is only tested.
- Nobody is given news of a cross that they aren't in.

**For what a member is sent:**
- A grower is suggested all the saved pollen that suits their plant and no other, soonest to expire first. To suit, it has to be someone else's, still listed, of a wanted kind, with a portion left, and good today and when the flower opens. The plant has to be listed, and its flower not over. A donor is suggested plants by the same rule, soonest to open first.
- A listing's number of matches is the number of its suggestions, given that no two listings share an id.
- Each of the two is sent their own side of a cross, its saved shares, the day of its pollination, its pod's dates, whether it's finished, and every batch with its status and its two parts. The donor's part is their share of the running total, rounded down, less their earlier parts, and the grower gets the rest.
- However the seedlings are split into batches, each person's parts add up to just what one count of the total would give, which is the total that's sent. No part is negative.
- A cross is sent with its listings' dates until it's pollinated or ends, and then with its saved ones.
- A cross says that the partner is no longer active exactly when it's unfinished and they're marked as disabled.
- "Today" is the date in Singapore, where a day ends at midnight.

The names of people and kinds that are sent with these are only tested, and so are a cross's warnings and which buttons it offers.

**For what a member asks for:**
- An offer is only made or accepted while the pollen suits the plant.
- A step in a cross is refused if its sender's screen is out of date about the shares, the stage, the day of the pollination, the pod or the batches. That someone who accepts an offer has seen the other person's latest dates is checked on every call, but isn't proved.
- A step saves the shares, the day or the batch that was entered, and leaves the other batches alone.
- A first offer saves the two plants' kinds and names. Every offer saves the dates that were on its sender's screen.
- From an up-to-date screen, these are never refused:
  - A first offer by either owner, if the pollen suits the plant, the two listings have no cross under way, and some of the day's allowance is left.
  - The grower's correction of the pollination, if it follows the rule above and some of the day's allowance is left. Any other correction of it is refused.
  - Ending an offer, or calling off before the hand-over, even once the allowance is spent.
  - Each next step, by the person whose turn it is, even once the allowance is spent. Those are accepting (while the pollen suits and their own dates are the offer's), the hand-over, the first recording of the pollination, harvest or sowing on a day that's in order, the first batch, confirming the oldest batch, and saying that no more are coming.
- Each correction of a date or a batch, each removal and each batch after the first takes one from the day's allowance.
- Disabling a member takes all their listings off the list and marks them as disabled, and enabling them removes the mark.
- Disabling or demoting a member leaves no invitation saved as last sent by them. That an invitation's sender is saved, and that a withdrawn link stops working, is only tested.
- Apart from the admin in the settings, it takes an admin to make anyone more than a member.

**For what's private:**
- Nothing that anyone else can look up, even an admin, depends on a cross's shares, stage, day of pollination, pod, batches or messages. Everyone can see how many portions are left, though, and so can tell that one was promised.
- That proof covers the queries that src/privacy.stet names. A script checks that those are all that read the saved data, apart from the staff's list of people. It doesn't cover the reply to a change, mail or timing. That outsiders can't tell who has a cross with whom is only tested.
- Once the other person's listing is off the list, a cross only shows its notes or its area if the cross was agreed and hasn't been called off.
- One function reads saved messages, and it refuses anyone but the two people in the cross.

## What's checked on every call
- A donor can't list fewer portions than they've promised, and a flower can't finish before it opens.
- A batch has 1 to 1,000,000 seedlings, and a cross has at most 100 batches.
- A plant and a lot of pollen have one cross under way at a time, not counting any that has had a batch, and two kinds can't have the same name, whatever its capitals.
- A member is only marked as disabled if their account is, and the mark is only removed if it isn't.
- The sender that's saved with an invitation is whoever is sending it, and is only forgotten once it's used or withdrawn.

## What's only tested
- Everything on the page, including its figures, the days to harvest, what's left to collect, its lists, the timeline, and which share it calls yours.
- That a search offers just the kinds that match, and that a listing is saved with just those that were picked. src/kind_search.tests tries generated searches and keys.
- That no suggestion comes twice, that a tie stays in the order that it was listed, and just which other moves are allowed at each stage, such as a correction to a pod's date or a batch, a removal or a late batch. src/model.tests compares those with a plain model, on generated steps.
- That a listing is saved as it was entered, and what the pollen bank, the plants in flower and a member's own listings have in them.
- That each move and message is put in its cross's history and is news for the partner, and who is shown as its author.
- That Home and Crosses show both people a warning about an agreed cross's dates.
- That mail has nothing in it that a member typed, and isn't sent once they've turned it off.
- That names which only differ in capitals, extra spaces, width or most invisible marks count as the same, for kinds and for members. Also that a free name is accepted, and that someone joining needs the right code to hear that theirs is taken.
- That no name turns the words around it backwards. src/shown_names.tests reads the main screens with generated names, and with those in samples/older_names/, which an earlier release saved. That data also has an invitation with no sender.
- That an earlier release's data opens, with dates for every cross and a mark on each disabled member. Also that its counts become batches, its history reads as before, and its pollinations can be corrected. test/older_data.py and test/older_counts.py start on some.
- That withdrawn listings take no memory in other members' requests.
- That no mutation, including the password reset, tells an outsider of an offer, its shares, a message, a warning, a corrected pollination, a pod or a batch, and that members can't learn each other's email addresses. src/secrets.tests plays each scene with two different secrets.
- That a visitor is refused, the rest of accounts and roles, mail, several people acting at once, lost replies, crashes and restarts.
- The built server's suggestions with 2,000 lots of pollen and 200 plants, and a cross with 100 of the largest batches. A member who has listed all that they may can still be disabled, and so can one who has sent thousands of invitations. Lists are sent whole, which suits one society.

## Finding your way
- src/state.stet has the tables and names each rule, src/rules.stet spells those out, and src/access.stet says who may see what. When you add a query, add it to the proof in src/privacy.stet.
- src/upgrade.stet fills in what earlier releases didn't save, and src/older_crosses.stet reads their counts as batches. They can't open the data after that, so take a backup before you upgrade.
- src/matching.stet, src/stages.stet, src/batches.stet and share/shares.stet are the heart of it, and are plain functions. Most other files in src/ export what the screens in site/src/ call.
- A name that goes among other words has to pass through `contained`, in share/direction.stet. `account.name_of` and `kinds.orchid` do that.
- The page uses Stet's look, data table, dialogs, menus, tabs, toasts and comboboxes. It leaves out widgets/range_slider, which has two thumbs where a share needs one. "Kind" is a plain Combobox, since in a SearchableSelect, Enter sends the form once a whole name is typed. The page leaves out uploads too, since photos would need shrinking, and this copy of Stet doesn't have the package for that. Each kind has a drawn flower instead.

## Putting it online
Stet's pages are experimental, and `stet doc KNOWN.pages` lists their known bugs.

For a hosting service, run `stet release --verify --target x86_64-linux-gnu` and then `stet deploy docker`, which adds a Dockerfile and out/backup. Ship everything in out/, and give it these settings. `stet doc DEPLOY BACKUPS` has the rest.
- HOST=0.0.0.0 serves other machines, and PORT is 8080 by default. HOSTS lists the names that people call it by, separated by commas, such as notes.example.com or a router's nas.lan or nas.fritz.box. The server refuses any other, apart from an address or a local name such as localhost.
- STET_BEHIND_PROXY=https says that a proxy in front of it handles TLS. With no proxy, as on a local network, set it to `none`. Passwords and cookies then travel unencrypted.
- DATA is the folder that it saves in, which has to be on a disk that lasts. After the first start, set DATA_THERE=1, so that it won't start empty if that disk is missing. Back it up with `out/backup --from FOLDER --to NEW_FOLDER`, and never with cp.
- ADMIN_EMAIL and ADMIN_PASSWORD add an admin. Use an address that's yours, since its mail can reset the password. If no admin can sign in, a new address adds another.
- SMTP is the mail relay's HOST:PORT, and SMTP_LOGIN is user:password@HOST if it needs a login. MAIL_FROM is the sender's address, and SITE_URL is where a mail's links lead.
