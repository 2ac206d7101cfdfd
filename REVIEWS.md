# Reviews

## 9 January 2027, at commit bc92a0b
Two bugs were found, both in members' names. None was found in the matching, the portions, the shares, the batches or the correction of a pollination.

### Bugs, worst first
Both were seen in Chromium. `<U+202E>` stands for that one character, which can't be seen and can be pasted.

**1. A member can take a name that looks just like another member's.**
- Input: there's a member named "bo". On Your account, Cy saves the name `<U+202E>ob<U+202C>`, and then lists some pollen.
- Right answer: "That name is taken. Choose another." NOTES.md says that nobody can take a name that reads like another member's, and a name is all that a partner sees of someone.
- What it did: "Your name has been saved." The pollen bank shows both Cy's lot and Bo's with the donor "bo", and they can't be told apart. In the same way, `<U+202E>nimdA<U+202C>` shows as "Admin" among a plant's suggested donors.
- These were also accepted beside "Admin", and show as "Admin": `Admin<U+FFFC>`, `Admin<U+FFF9>`, `Admin<U+2800>` (with a blank after it) and `Ad<U+200A>min` (with a hair's gap). None has a letter from another alphabet, which is the exception that NOTES.md makes.

**2. A member's name can turn the app's own sentences and figures backwards on their partner's screen.**
- Input: Bo renames himself `bo<U+202E>`, and offers Ann pollen at 81% for himself. Ann opens the cross.
- Right answer: the name is refused, or Ann reads "bo has made you an offer", and in the history "bo offered 19% for you and 81% for bo." One member shouldn't be able to garble the record of what they offered.
- What it did: the heading reads "boreffo na uoy edam sah", and the history reads "bo.ob rof %18 dna uoy rof %91 dereffo". On another cross, with the name `<U+202E>naT oB` and 19 seedlings to collect, Ann read ".tcelloc ot 91 sah Bo Tan". The saved figures, the large percentages and the table of batches stayed right.

### For the owner to decide
Each of these was tried. The rules allow them, but they could hurt someone.
- **A member can be named "You",** which is also a real surname. Their partner's history then says "You agreed to the shares" and "You recorded the hand-over" of steps that the partner never took, and signs their messages "You".
- **Letters from another alphabet still pass.** "Аdmin", with a Cyrillic А, is accepted and looks just like "Admin". So mending bug 1 alone won't stop someone from posing as another member.
- **A pollination can be dated after the flower is over and the pollen has expired, with no warning about that day.** With a flowering of 10 to 20 March and a use-by date of 1 April, the form suggested that day, 10 April, and 9 April was accepted. A grower who records it late can easily keep the suggested day, and the days to harvest are counted from it.
- **A cross is stuck if its donor is disabled before recording the hand-over.** A grower who does have the pollen can only call it off, and can't record the pollination.
- **A flood has to be cleared by hand.** One account sent a donor 200 offers in a day. After it was disabled, all 200 were still among his unfinished crosses, to be declined one at a time.
- **Others can guess who was promised a portion.** An outsider saw a lot of two portions with one left, while only Ann's plant wanted that kind.

### What was tried, and held
- On the built server: a visitor, an outsider and an admin at someone else's cross; a repeated move; accepting an offer whose maker had since moved their dates; 16 acceptances at once for a last portion; a kill and a restart; a second server on the same data, and a data file cut short, both of which were refused; and a secretary acting on invited, disabled and higher accounts.
- Odd input: dates in the years 0, 1 and 9999, the largest and smallest batch numbers, the retired `count` and `settle`, and HTML in a note.
- Size: 2,000 plants that each want 100 kinds, with about 2,000 lots and the longest notes. No call took over 0.6 s.
- On the page: pollen that expires at midnight on an open screen; lost replies to a correction and a batch; a correction, an offer and a listing's form left open while someone changed them; a reload and Escape with a day typed in; editing a plant that wants a retired kind; and a long name and 1,000,000 seedlings on a phone.
- Not tried: a real mail relay, and data from earlier releases.

## 9 January 2027, a second review, at commit b91b220
This one looked where the first didn't: choosing kinds, the Society's tables, mail through a relay, data from earlier releases, invitations and sessions. It found one more bug. The program hasn't changed since the first review, so its two bugs are still open.

### Bug
It was seen in Chromium, on the built server.

**1. "Type to search" doesn't search, so a grower who types a kind and presses Enter gets a different kind.**
- Input: the list has the 20 Singapore favourites. Bo has listed Vanda sanderiana pollen and Aerides odorata pollen, both good until 1 April. Ann posts a plant for 10 to 20 March. In "Kinds to cross it with" she types `Vanda sanderiana` and presses Enter, and then clicks "Find pollen".
- Right answer: the list narrows to Vanda sanderiana, Enter adds that, and she's suggested that pollen. The field says "Type to search", and SPEC.md has her post the kinds that she wants.
- What it did: the list kept all 20 kinds, with the first highlighted, and Enter replaced her words with a chip for **Aerides odorata**. The plant was saved as wanting that. She was suggested the Aerides pollen, and not the Vanda.
- On the form that edits a plant, `zzz` and Enter added Arachnis hookeriana, where it should say "That isn't on the list."
- The "Kind" field doesn't narrow either, for a plant or for pollen. `Vanda san`, Down and Enter chose Aerides odorata, and a listing's kind can't be changed once it's saved. Typing the whole name does work in that field.
- Clicking a kind works in both fields, but it has to be found by scrolling. With 520 kinds and `Vanda sanderiana` typed, that kind was the 519th in the list.

### For the owner to decide
Each of these was tried. The rules allow them, but they could hurt someone.
- **The warning that agreed pollen won't last is easy to miss.** After they'd agreed, Bo moved his use-by date to 5 March, and Ann's flower opens on the 10th. She got no mail, her home screen said "Nothing is waiting for you today", and her lists said only "Waiting for bo to record the hand-over". She has to open the cross to see the warning, so she could miss her flower.
- **Only newly listed pollen brings a mail.** Ann got none when Bo extended a use-by date so that his pollen suited her plant. Nor did she when the last portion, which she had asked for, went to Cy, or when Cy's cross was called off and it was free again.
- **A wanted kind that's typed but not picked is left out with no message.** Ann typed `Vanda sanderiana` in "Kinds to cross it with", where it stayed on show, and clicked Save. The plant was saved with only the kind that it already had.
- **Disabling an admin leaves their invitations working.** Cy invited a second address as an admin, and was then disabled. The link still worked, and made an admin. Whoever removes an admin has to look in People for such invitations too.
- **One kind can be on the list twice by its punctuation.** "Vanda × Miss" and "Vanda x Miss" were both accepted, and so were "Vanda ‘Agnes’" and "Vanda 'Agnes'". Pollen of one isn't suggested for the other, and kinds can't be merged.
- **A member's name can be invisible.** `<U+3164>` alone was accepted, and so was `<U+2800>`. This could be settled along with the first review's bugs.

### What was tried, and held
- Earlier releases: the builds of 831de6f, 2a52b11, f4b7d72 and 47e4ddf each saved hundreds of random steps by four members. Their data was opened by this build directly, and also through each release in turn. The listings, shares, stages, dates, divisions and histories were unchanged, and further random steps worked.
- Mail, through a small SMTP relay on loopback: codes, invitations and resets; addresses with capitals, accents, a plus or an apostrophe; a line break in an address, which was refused; and a restart while news was gathering. One bounce, one slow recipient and ten full mailboxes held up nobody else, and a deferred mail came on its retry.
- Accounts: joining with an invited, taken or disabled address; a link used twice, or after its account was disabled; two admins demoting each other at once; and ADMIN_EMAIL set to a member's address. A private message was gone from the page after someone else signed in, and after signing out and going back.
- On the page: searching and sorting the pollen bank; 2,000 suggestions, drawn in under 2 s; double clicks; a batch that was corrected while its donor was confirming it; fractions and numbers out of range; a message that was sent offline, late or twice; a full disk; and long unbroken notes on a phone.
- Not tried: a relay with TLS or a login, and a backup, since `stet deploy docker` needs a tool that this copy of Stet lacks.
