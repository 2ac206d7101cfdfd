# Notes

## Open questions
None.

## Rules that must always hold
The *donor* is the member whose pollen it is. The *grower* is the member who has the mother plant.

### Matching
- Pollen is never suggested if it expires before the flower opens, or has expired already.
- I'm suggested all the pollen that suits my plant and no other: it's someone else's, it's still listed, it's of a kind that I want, it has a portion left, and my flower isn't over.
- The pollen that expires soonest comes first.
- Pollen is good through the end of its use-by day in Singapore.
- Nobody can agree to a cross whose pollen expires before the flower opens, or has expired already.
- A listing is saved with just the kinds that I chose, and a search never picks one that doesn't match what I typed.

### Portions
- A portion is promised when both people have agreed on the shares. Asking holds nothing, so several people may ask for the last portion, and the first agreement gets it.
- No more portions are promised than the donor has, so the last one is promised only once.
- Each agreed cross takes exactly one portion, at the moment that it's agreed. Only calling it off gives that back, and never after the hand-over.
- My portion is only used for good when I say that I've handed it over.

### Shares
- Nothing is agreed until one of the two has offered shares and the other has accepted those very shares.
- Nobody can accept my offer for dates of theirs that I didn't see when I made it.
- Shares never change after both have agreed.
- The two people and the two parents of a cross never change, and no cross is ever erased.
- A cross that was dropped or called off never comes back. A late batch reopens any other finished cross. Apart from that, no cross goes back to an earlier stage, even when its only batch is removed.

### The pod and the seedlings
- Every seedling that's counted goes to one of the two, and any odd one in the total goes to the grower.
- The donor's part of a batch is their share of all the seedlings up to and including it, rounded down, less their parts of the earlier batches. The grower gets the rest of that batch.
- However the seedlings are split into batches, each of us gets in all exactly what one count of the total would give.
- Once I've confirmed a batch, it and its two parts never change.
- Only the donor confirms a batch, oldest first. Only the grower records or corrects the rest: the pollination, the pod's dates, the batches, and that none or no more are coming.
- A removed batch counts for nothing, and its number isn't reused.
- Pollination, harvest, sowing and today are in that order, and may share a day.
- Correcting the day of the pollination changes nothing else about the cross: not its stage, its shares, its other dates or its batches.

### Who may see and do what
- A visitor sees only the welcome page, where they can sign in or join.
- A member sees the list of kinds, the pollen and plants that are listed, and their owners' names. They never see anyone's email address.
- Nobody can take a name that reads like another member's.
- A member's new name needs a letter, and has only visible letters of any alphabet with their marks, digits, punctuation and ordinary spaces.
- No name, a member's or a plant's, turns the words or figures around it backwards.
- Once my listing is off the list, its notes and area are only shown to someone who has agreed on a cross with it that hasn't been called off. Its dates stay on every cross.
- Only I can list or edit my pollen and my plants. Disabling me takes them off the list.
- Only the two people in a cross can see it, act on it, or read and write its messages. The secretary and admins can't.
- Nobody but the two of us can learn of our pod, our batches or a correction to the day of the pollination.
- Nobody but the two of us learns of our cross from its warning.
- A cross's history is never rewritten.
- Only the secretary or an admin can change the list of kinds. They also invite members and disable them, and can see their email addresses.
- Only an admin can make someone the secretary.
- Once someone is disabled or demoted, no unused invitation that they were the last to send lets anyone in, apart from those that an earlier release sent.

### Allowances
- A member can have at most 2,000 plants and 2,000 lots of pollen, counting those that are off the list. A plant can want at most 100 kinds.
- A batch has 1 to 1,000,000 seedlings. A cross can have 100 batches, counting removed ones.
- In one day, a member can send at most 200 offers, messages, corrections, removals and batches after a cross's first. No other step is ever refused for that.
- These are for each account. Staff have to disable each account that a flooder opens, and what was sent stays on the other person's screens.

## Other rules
- Anyone who confirms their email address may join. A society that wants only its own members can switch to invitations in share/joining.stet.
- Shares are whole percentages, so a third is 33%.
- Either the grower or the donor can make the first offer. Until they agree, either can offer other shares or end it.
- An offer can't be accepted while the accepting person's own dates (the flower's first or last day, or the use-by date) differ from those that it was made for. Both see why, and either can offer again, at the same shares too. Putting the dates back restores the offer. The maker's own edits don't have this effect.
- A cross shows its listings' dates until it's pollinated, or ends without that. It then keeps the dates that it had at that moment.
- An offer or a cross from a release that didn't save its dates takes those that its listings have at the upgrade.
- A plant and a lot of pollen have one cross under way at a time, though one that has had a batch never stops another. A plant can have crosses with several donors.
- If the dates are edited after both have agreed, the agreement stands, and the history gains no line.
- An agreed or handed-over cross has a warning while its pollen has expired or expires before the flower opens, or its flower is over. Both see that on Home and in their lists of crosses, and it counts as waiting for both.
- An edit that puts such a cross's use-by date before its flower opens, when it wasn't before, is news for the other person. A warning that only comes with the passing days isn't mailed.
- Either of the two can call off an agreed cross until the hand-over is recorded. The portion is then free again, and the shares stay on record as they were.
- Others can tell from the number left that a portion was promised, and if only one plant wants that kind, they can guess to whom.
- Only the donor records the hand-over, though one that a grower recorded in an earlier release stands. The grower then records the pollination, on a day from the first offer to today.
- While a cross is unfinished, the grower can correct its recorded pollination any number of times, to a day from the first offer to today, but can't clear it. A day after the recorded harvest or sowing is refused, so those have to be corrected first.
- Both see the corrected day, and the days to harvest are counted from it. The history keeps its first line and gains one for each correction, even to the same day, and that's news for the donor.
- While a pollinated cross is unfinished, the grower can record and correct the day of the pod's harvest and the day of its sowing. Either may be skipped, but one that's recorded can't be cleared. Until the first batch, the cross says how far it has got.
- The grower can record a batch once the flower is pollinated, or after recording that no seedlings came. A cross with no recorded pollination has no pod dates.
- The donor confirms each batch, even when their part is none, and it's their move while any is waiting. Until then the grower can correct or remove it, and the later ones are divided afresh.
- With each batch, the grower says whether it's the last, and they can also say later that no more are coming. Only a further batch that isn't the last takes that back.
- A cross is finished once no more are coming and no batch is waiting. If no batch stands, it says that no seedlings came.
- Once a cross has had 100 batches, both are told so, and neither is told of a further or a late one. The grower still has to say that no more are coming.
- A removal counts toward the day's allowance even if it finishes the cross, and so does a later batch that's the last.
- A count from an earlier release is batch 1, and the last. It's confirmed if the count was.
- A donor disputes a batch by not confirming it, and by message. Every batch, correction and removal stays in the history.
- Messages go on after a cross has ended. Unwanted ones are for staff, who can disable the sender.
- A listing's kind can't be edited, and a listing is never deleted. Its owner can take it off the list and put it back, and crosses that were agreed go on.
- A cross keeps the names that its two plants had at the first offer.
- While my partner is disabled, each of our unfinished crosses says that they're no longer an active member, which changes nothing that I may do.
- A use-by date or a flower's last day can't be set to a day that has passed.
- Pollen that expires on the same day is suggested in the order that it was listed.
- Two kinds can't have the same name, whatever its capitals or spacing. A retired kind can't be chosen, but listings that have it still match.
- A field for kinds offers those whose names contain what's typed, whatever its capitals or outer spaces. A whole name comes first, the rest keep their order, and Enter picks the highlighted one. With no match it says "That isn't on the list."
- A form isn't saved while such a field has words that weren't picked. In "Kind", which holds just one, typing a whole name counts as picking it.
- The secretary may rename a kind that's in use, since botanical names get revised. The new name shows on agreed and finished crosses too.
- Members' names are compared as kinds' are, without their capitals, spacing, width or invisible marks. Letters from different alphabets count as different, even if they look alike. Invited and disabled accounts hold their names, and a name is free again once its owner changes it.
- Someone joining only hears that a name is taken once their mailed code is right, and can then choose another.
- Accounts that shared a name in an earlier release keep it, and so do those whose name couldn't be chosen now. Anyone can save their own name as it is, or with other capitals if it could be chosen now, and an invitation can be sent again.
- A member's name can't have symbols, such as + or an emoji, or the invisible joiners that some Persian and Sinhala spellings use.
- A name is shown without any hidden characters that set the direction of text, so an older `<U+202E>ob<U+202C>` shows as "ob".
- Disabling someone, or lowering their role by any amount, withdraws the unused invitations that they last sent, which frees those names and addresses. Enabling or promoting them brings none back.
- An admin that the settings add is named "Admin", or if that's taken, "Admin 2" and so on.
- A member's news is gathered for 15 minutes and sent as one email, which has links and the kinds' names, but nothing that a member has typed. They can turn that off.
