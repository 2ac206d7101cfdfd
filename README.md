# Pollen for My Orchid

This is a web app for orchid growers in Singapore. An orchid may only flower for a few days, and the right pollen is often in someone else's fridge. Here a *donor* lists the pollen that they've saved, and a *grower* posts a plant that's about to flower. The app suggests pollen that will last until the flower opens, soonest to expire first. The two agree on how they'll share the seedlings, and the app divides each batch as it's counted.

[SPEC.md](SPEC.md) is the owner's brief, and [NOTES.md](NOTES.md) has the rules.

## Making your first cross
You need the Stet toolchain, and Node 22.15 or later. Start the app from this folder:

    ADMIN_EMAIL=you@example.com ADMIN_PASSWORD=a-long-password stet run --watch

It saves its data in data/, and prints its mail in the terminal. In this example the admin is the donor, and Ann is the grower.

1. Open http://127.0.0.1:8081 and sign in with that address and password. Follow the link to **kinds of orchid**, and click **Start with Singapore favourites**.
2. Go **Home** and click **List pollen**. Type `Vanda dearei` as the kind, choose a use-by date a month from now, and click **List it**.
3. Open the same address in a private window, and click **Create an account**. Enter `ann@example.com`, the name `Ann` and the password `another-long-password`, and click **Join**. Copy the code from the terminal, and click **Join** again.
4. As Ann, click **Post a plant**. Type `Aerides odorata` as the kind, and say that it opens today and is in flower until a week from now. In **Kinds to cross it with**, type `Vanda dearei` and press Enter. Click **Find pollen**, and the admin's pollen is suggested.
5. Click **Ask for it**, **60/40** and **Send offer**. Ann has now offered to keep 60% of the seedlings.
6. As the admin, go **Home** and open **Aerides odorata × Vanda dearei**. Click **Accept** and **Agree**, which fixes the shares and promises a portion. Then click **Pollen handed over** and **Yes, it has**.
7. As Ann, click **Record pollination** and **Yes, I did**. Seedlings take months, but you needn't wait. Enter `7` as their number, tick **This is the last batch**, and click **Record batch 1**. She sees "5 for you" and "2 for Admin", since 40% of 7 is 2.8 and the odd seedling goes to the grower.
8. As the admin, click **Confirm batch 1** and **Yes, I do**. Both now read "The seedlings have been shared".

## Members, names and invitations
Anyone who confirms their email address can join. To allow only invited members, edit share/joining.stet. Under your name, **People** is where an admin invites members, disables them and makes someone the secretary. Admins can demote or disable each other.

Disabling or demoting someone withdraws every unused invitation that they were the last to send. That has two limits, so look through **People** when you remove someone:
- An account that's already in use stays, even if they invited it.
- So does an invitation from a version of the app that didn't yet save who sent it. Sending it again saves that.

Nobody can take another member's name, or choose one with hidden characters. That has two limits as well:
- Letters of different alphabets count as different even where they look alike, so "Аdmin" with a Cyrillic А is accepted beside "Admin".
- A name that was saved before the app had these rules stays, and may look like another's.

## What's proved, and what's only tested
These are proved about the server, for every input. The proofs trust Stet's libraries to save rows and to know who is signed in. They don't cover a request that panics, which saves nothing, or vouch for data that an older version saved.
- A grower is suggested all the pollen that suits their plant and no other, soonest to expire first. Nobody is suggested, or agrees on, pollen that has expired or expires before the flower opens.
- Each agreed cross takes one portion, and a portion is only promised while there's one left.
- Shares are only agreed when one person accepts the other's offer as it stands, and they never change after that.
- However the seedlings are split into batches, each person's parts add up to what one count would give, and any odd one goes to the grower. Only the donor confirms a batch, and it never changes after that.
- Only its two people change a cross, apart from an upgrade that fills in its dates. It's never erased, and its history is never rewritten.
- Nothing that anyone else can look up, even an admin, depends on a cross's shares, stage, pod, batches or messages. That covers the queries that src/privacy.stet names, and not mail, timing or the reply to a change. Everyone can also see how many portions are left, so if only one plant wants that kind, they can guess who was promised one.
- Between the agreement and the pollination, an edit that makes the pollen expire before the flower opens is saved as news for the other person.

The claims in the code say more, and `stet prove --list-claims` lists them. The limits on a batch's size and on the number of batches are checked on every call.

Everything on the page is only tested, including the figures that it shows, its warnings and its buttons. So are the writing and sending of mail, which names count as alike or as hidden, that a withdrawn invitation's link stops working, and that outsiders can't tell who has a cross with whom. Tests also cover signing in, people acting at once, crashes, older data, and a society with 2,000 lots of pollen.

## Hosting it
Run `stet release --target x86_64-linux-gnu`, copy everything in out/ to the host, and start `main` there with these settings. Lists are sent whole, so one server suits one society.
- HOST=0.0.0.0 serves other machines, and PORT is 8080 by default. HOSTS lists the names that people call it by, separated by commas. The server refuses any other, apart from an address or a local name such as localhost.
- STET_BEHIND_PROXY=https says that a proxy in front of it handles TLS. With no proxy, as on a local network, set it to `none`. Passwords and cookies then travel unencrypted.
- DATA is the folder that it saves in, which has to be on a disk that lasts. After the first start, set DATA_THERE=1, so that it won't start empty if that disk is missing.
- ADMIN_EMAIL and ADMIN_PASSWORD add an admin. Use an address that's yours, since its mail can reset the password. If no admin can sign in, a new address adds another.
- SMTP is the mail relay's HOST:PORT, and SMTP_LOGIN is user:password@HOST if it needs a login. MAIL_FROM is the sender's address, and SITE_URL is where a mail's links lead. Nobody can join until it can send mail.

**To back it up,** stop the server, copy the whole DATA folder with `cp -a`, and start it again. Never use cp while it's running. To restore a backup, stop the server and put the copy in DATA's place. That also brings back the passwords, sessions and members of that day, so disable again anyone whom you've removed since.

If your Stet has its extra tools, which are a separate download, `stet deploy docker` adds a Dockerfile and out/backup. `out/backup --from FOLDER --to NEW_FOLDER` can then back up a running server.

**To upgrade it,** stop the server, back it up, replace the files from out/ and start it again. It converts older data as it starts. An older version may not be able to open the data after that, so going back takes the backup.

## Changing it
Run these before you commit. A few tests need Chromium, and most of the scripts in test/ need Python.

    stet prove --thorough
    stet test --thorough --scripts
    stet accept     # after a change to the saved types

- src/matching.stet, src/stages.stet, src/batches.stet and share/shares.stet are the heart of it, and are plain functions. Most other files in src/ export what the screens in site/src/ call.
- src/state.stet has the tables, and src/rules/ has a file for each subject's rules on how they may change. src/access.stet says who may see what. When you add a query, add it to the proof in src/privacy.stet.
- src/upgrade.stet and src/older_crosses.stet convert older data, and samples/ has some for the tests. The tests' shared helpers are in src/helpers/, and src/readme.tests follows the example above.
- Spec functions, the rules' helpers and the tests' models repeat the code on purpose, so don't merge them with it.
- A name that goes among other words has to pass through `contained`, in share/direction.stet. `account.name_of`, `kinds.name_of` and `kinds.orchid` do that.
- The page uses Stet's look, data table, dialogs, menus, tabs, toasts and comboboxes, and Stet's pages are still experimental. It leaves out widgets/range_slider, which has two thumbs where a share needs one, and SearchableSelect, in which Enter would send the form. It leaves out uploads too, since this copy of Stet can't shrink photos.
