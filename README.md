# Pollen for My Orchid

A web app for orchid growers in Singapore. Members list the pollen that they've saved, and post plants that are about to flower. The app suggests donors whose pollen will last, soonest to expire first. The two people agree on shares, arrange the hand-over in private, and have the seedlings divided when they're counted. Members are emailed about their crosses, and about new pollen for their plants.

[SPEC.md](SPEC.md) is the brief, and [NOTES.md](NOTES.md) has the rules and the open questions.

## Starting it
It's written in Stet. The tests and `--watch` need Node 22.15 or later, one test needs Chromium, and one script needs Python.

    ADMIN_EMAIL=you@example.com ADMIN_PASSWORD=a-long-password stet run --watch

Open http://127.0.0.1:8081 and sign in as that admin. Under your name, **Kinds of orchid** starts the society's list, and **People** is where you make someone its secretary. Anyone else can join with a code that's mailed to them, which `stet run` prints. The built server also starts with no settings, but nobody can join until it can send mail, and nothing can be listed until an admin or a secretary has added a kind. Admins can demote or disable each other.

    stet prove --thorough
    stet test --thorough --scripts
    stet accept     # after a change to the saved types

## What's proved
These take the word of Stet's store that it saves and finds rows correctly.

For every change that the server can make, which also checks them each time that it saves:
- A portion is only promised while there's one left. That a donor can't then list fewer than they've promised is checked on every call. Each agreed cross takes one portion, and a portion that's recorded as handed over stays used.
- Shares are agreed only when one person accepts the other's offer as it stands, and they never change after that.
- Nobody agrees on pollen that, as listed at that moment, has expired or expires before the flower opens.
- Only the grower counts the seedlings. Only the donor confirms the count, which is then final.
- Only its two people change a cross or add to its history, and neither is ever erased.
- Only its owner edits a listing, though the secretary or an admin can take one off the list. Only they change the kinds.

For the code that works out an answer:
- No suggestion that's sent to a grower or a donor has pollen that expires before the flower opens, or has no portion left. A grower's are in order of expiry.
- Out of the pollen that it's given, the matcher picks all that suits a plant and nothing else. Gathering that pollen from the store is only tested.
- Every counted seedling goes to one of the two. The donor gets their share rounded down, and the grower gets the rest.
- One function reads saved messages, and it refuses anyone but the two people in the cross.

## What's only tested
- Everything on the page, including its figures, its lists and the timeline.
- That the right moves are allowed at each stage, and that one from an out-of-date screen is refused.
- That a day ends at midnight in Singapore.
- That nobody else can learn a cross's shares, and that members can't learn each other's email addresses.
- Accounts, roles and mail, several people acting at once, lost replies, crashes and restarts.
- The built server's suggestions with 2,000 lots of pollen and 200 plants. Lists are sent whole, which suits one society.

## Finding your way
- src/state.stet has the tables and names each rule, src/rules.stet spells those out, and src/access.stet says who may see what.
- src/matching.stet, src/stages.stet and share/shares.stet are the heart of it, and are plain functions. Most other files in src/ export what the screens in site/src/ call.
- The page uses Stet's look, data table, dialogs, menus, tabs, toasts and comboboxes. It leaves out widgets/range_slider, which has two thumbs where a share needs one. It leaves out uploads too, since photos would need shrinking, and this copy of Stet doesn't have the package for that. Each kind has a drawn flower instead.

## Putting it online
Stet's pages are experimental, and `stet doc KNOWN.pages` lists their known bugs.

For a hosting service, run `stet release --verify --target x86_64-linux-gnu` and then `stet deploy docker`, which adds a Dockerfile and out/backup. Ship everything in out/, and give it these settings. `stet doc DEPLOY BACKUPS` has the rest.
- HOST=0.0.0.0 serves other machines, and PORT is 8080 by default. HOSTS lists the names that people call it by, separated by commas, such as notes.example.com or a router's nas.lan or nas.fritz.box. The server refuses any other, apart from an address or a local name such as localhost.
- STET_BEHIND_PROXY=https says that a proxy in front of it handles TLS. With no proxy, as on a local network, set it to `none`. Passwords and cookies then travel unencrypted.
- DATA is the folder that it saves in, which has to be on a disk that lasts. After the first start, set DATA_THERE=1, so that it won't start empty if that disk is missing. Back it up with `out/backup --from FOLDER --to NEW_FOLDER`, and never with cp.
- ADMIN_EMAIL and ADMIN_PASSWORD add an admin. Use an address that's yours, since its mail can reset the password. If no admin can sign in, a new address adds another.
- SMTP is the mail relay's HOST:PORT, and SMTP_LOGIN is user:password@HOST if it needs a login. MAIL_FROM is the sender's address, and SITE_URL is where a mail's links lead.
