# Reviews

## 9 January 2027, at commit bc92a0b
Two bugs were found, both in members' names. None was found in the matching, the portions, the shares, the batches or the correction of a pollination.

### Bugs, worst first
Both were seen in Chromium. `<U+202E>` stands for that one character, which can't be seen and can be pasted.

**1. A member can take a name that looks just like another member's.**
- Input: there's a member named "bo". On Your account, Cy saves the name `<U+202E>ob<U+202C>`, and then lists some pollen.
- Right answer: "That name is taken. Choose another." NOTES.md says that nobody can take a name that reads like another member's, and a name is all that a partner sees of someone.
- What it did: "Your name has been saved." The pollen bank shows both Cy's lot and Bo's with the donor "bo", and they can't be told apart. In the same way, `<U+202E>nimdA<U+202C>` shows as "Admin" among a plant's suggested donors.
- These were also accepted beside "Admin", and show as "Admin": `Admin<U+FFFC>`, `Admin<U+FFF9>`, `Admin<U+2800>` (with a blank after it) and `Ad<U+200A>min` (with a hair's gap). None has a letter from another alphabet, which is the exception that NOTES.md makes.

**2. A member's name can turn the app's own sentences and figures backwards on their partner's screen.**
- Input: Bo renames himself `bo<U+202E>`, and offers Ann pollen at 81% for himself. Ann opens the cross.
- Right answer: the name is refused, or Ann reads "bo has made you an offer", and in the history "bo offered 19% for you and 81% for bo." One member shouldn't be able to garble the record of what they offered.
- What it did: the heading reads "boreffo na uoy edam sah", and the history reads "bo.ob rof %18 dna uoy rof %91 dereffo". On another cross, with the name `<U+202E>naT oB` and 19 seedlings to collect, Ann read ".tcelloc ot 91 sah Bo Tan". The saved figures, the large percentages and the table of batches stayed right.

### For the owner to decide
Each of these was tried. The rules allow them, but they could hurt someone.
- **A member can be named "You",** which is also a real surname. Their partner's history then says "You agreed to the shares" and "You recorded the hand-over" of steps that the partner never took, and signs their messages "You".
- **Letters from another alphabet still pass.** "Аdmin", with a Cyrillic А, is accepted and looks just like "Admin". So mending bug 1 alone won't stop someone from posing as another member.
- **A pollination can be dated after the flower is over and the pollen has expired, with no warning about that day.** With a flowering of 10 to 20 March and a use-by date of 1 April, the form suggested that day, 10 April, and 9 April was accepted. A grower who records it late can easily keep the suggested day, and the days to harvest are counted from it.
- **A cross is stuck if its donor is disabled before recording the hand-over.** A grower who does have the pollen can only call it off, and can't record the pollination.
- **A flood has to be cleared by hand.** One account sent a donor 200 offers in a day. After it was disabled, all 200 were still among his unfinished crosses, to be declined one at a time.
- **Others can guess who was promised a portion.** An outsider saw a lot of two portions with one left, while only Ann's plant wanted that kind.

### What was tried, and held
- On the built server: a visitor, an outsider and an admin at someone else's cross; a repeated move; accepting an offer whose maker had since moved their dates; 16 acceptances at once for a last portion; a kill and a restart; a second server on the same data, and a data file cut short, both of which were refused; and a secretary acting on invited, disabled and higher accounts.
- Odd input: dates in the years 0, 1 and 9999, the largest and smallest batch numbers, the retired `count` and `settle`, and HTML in a note.
- Size: 2,000 plants that each want 100 kinds, with about 2,000 lots and the longest notes. No call took over 0.6 s.
- On the page: pollen that expires at midnight on an open screen; lost replies to a correction and a batch; a correction, an offer and a listing's form left open while someone changed them; a reload and Escape with a day typed in; editing a plant that wants a retired kind; and a long name and 1,000,000 seedlings on a phone.
- Not tried: a real mail relay, and data from earlier releases.
