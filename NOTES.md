# Notes
The *donor* is the member whose pollen it is, and the *grower* is the member who has the mother plant. *Staff* are the secretary and the admins.

## Rules that must always hold

### Matching
- A grower is suggested all the pollen that suits their plant and no other, soonest to expire first. It suits if it's someone else's, both are still listed, it's of a wanted kind, it has a portion left, and the flower isn't over.
- Pollen that has expired, or expires before the flower opens, is never suggested or agreed on. It's good through the end of its use-by day in Singapore.
- A listing is saved with just the kinds that its owner chose, and a search never picks one that doesn't match what they typed.

### Shares and portions
- Nothing is agreed until one of the two has offered shares and the other has accepted those very shares. They never change after that.
- Nobody can accept an offer for dates of theirs that its maker didn't see.
- Each cross takes exactly one portion, at the moment that it's agreed. No more are promised than the donor has, so of several who ask for the last one, only the first to agree gets it.
- Only calling off gives a portion back, and never after the hand-over. It's only used for good when its donor records that.

### A cross's course
- The two people and the two parents of a cross never change. It's never erased, and its history is never rewritten.
- A cross that was dropped or called off never comes back. A late batch reopens any other finished cross. Apart from that, no cross goes back to an earlier stage, even when its only batch is removed.
- Only the grower records or corrects the pollination, the pod's dates, the batches, and that none or no more are coming.
- The first offer, the pollination, the harvest, the sowing and today are in that order, and may share a day. Correcting the day of the pollination changes nothing else about the cross.

### Seedlings
- The donor's part of a batch is their share of all the seedlings up to and including it, rounded down, less their earlier parts, and the grower gets the rest. So however the seedlings are split into batches, each gets in all just what one count would give, and any odd one goes to the grower.
- Only the donor confirms a batch, oldest first. It and its two parts never change after that.
- A removed batch counts for nothing, and its number isn't reused.

### Who may see and do what
- A visitor sees only the welcome page, where they can sign in or join.
- A member sees the list of kinds, the pollen and plants that are listed, and their owners' names. They never see anyone's email address.
- Only its two people can learn of a cross or act on it, and staff can't. That covers its shares, messages, warnings, pollination, pod and batches. README.md says what others can guess.
- Only its owner lists or edits a plant or a lot of pollen. Disabling them takes those off the list.
- Once a listing is off the list, its notes and area are only shown to someone who has agreed on a cross with it that hasn't been called off. Its dates stay on every cross.
- Only staff change the list of kinds, invite members, disable them or see their email addresses. Only an admin can make someone the secretary.
- Once someone is disabled or demoted, no unused invitation that they were the last to send lets anyone in. README.md gives the limits.

### Names
- A member's new name can't read like another member's. It needs a letter, and has only visible letters of any alphabet with their marks, digits, punctuation and ordinary spaces. That rules out symbols such as +, emoji, and the invisible joiners in some Persian and Sinhala spellings.
- No name, a member's or a plant's, turns the words or figures around it backwards. It's shown without any hidden characters that set the direction of text.

### Allowances
These are for each account, so staff have to disable each one that a flooder opens, and what was sent stays on the other person's screens.
- A member can have at most 2,000 plants and 2,000 lots of pollen, counting those that are off the list. A plant can want at most 100 kinds.
- A batch has 1 to 1,000,000 seedlings. A cross can have 100 batches, counting removed ones.
- In one day, a member can send at most 200 offers, messages, corrections, removals and batches after a cross's first, even if one of those ends the batches. No other step is ever refused for that.

## Other rules

### Kinds and listings
- Two kinds can't have names that read alike. A retired kind can't be chosen, but listings that have it still match. A kind that's in use may be renamed, and the new name shows on every cross.
- A field for kinds offers those whose names contain what's typed, whatever its capitals or outer spaces. A whole name comes first, the rest keep their order, and Enter picks the highlighted one. With no match it says "That isn't on the list."
- A form isn't saved while such a field has words that weren't picked. In "Kind", which holds just one, typing a whole name counts as picking it.
- A listing is never deleted, and its kind can't be edited. Its owner can take it off the list and put it back, and crosses that were agreed go on.
- A use-by date or a flower's last day can't be set to a day that has passed.
- Pollen that expires on the same day is suggested in the order that it was listed.

### Offers and the hand-over
- Either of the two can make the first offer. Until they agree, either can offer other shares or end it. Shares are whole percentages, so a third is 33%.
- A plant and a lot of pollen have one cross under way at a time, though one that has had a batch never stops another. A plant can have crosses with several donors.
- A cross keeps the names that its two plants had at the first offer.
- Either of the two can call off an agreed cross until the hand-over is recorded. Its shares stay on record.
- While one of the two is disabled, each of their unfinished crosses tells the other that they're no longer an active member.

### Dates and warnings
- A cross shows its listings' dates until it's pollinated, or ends without that. It then keeps the dates that it had at that moment.
- While an offer can't be accepted because the accepting person's own dates have changed, both see why, and either can offer again, at the same shares too. Putting the dates back restores the offer. Its maker's own edits don't have this effect.
- An agreement stands whatever becomes of the dates. But until it's pollinated, a cross has a warning while its pollen has expired or expires before the flower opens, or its flower is over. Both see that on Home and in their lists of crosses, and it counts as waiting for both.
- An edit that puts such a cross's use-by date before its flower opens, when it wasn't before, is news for the other person. A warning that only comes with the passing days isn't mailed.

### The pollination and the pod
- The grower records the pollination after the hand-over. While the cross is unfinished, they can then record the pod's harvest and its sowing, or skip either. A cross with no recorded pollination has no pod dates.
- While a cross is unfinished, the grower can correct any of those three days, but can't clear one. The days to harvest are counted from the corrected pollination.
- Until its first batch, a cross says how far its pod has got.

### Batches
- The grower can record a batch once the flower is pollinated, or after recording that no seedlings came.
- The donor confirms each batch, even when their part is none, and it's their move while any is waiting. Until then the grower can correct or remove it, and the later ones are divided afresh.
- With each batch, the grower says whether it's the last, and they can also say later that no more are coming. Only a further batch that isn't the last takes that back.
- A cross is finished once no more are coming and no batch is waiting. If no batch stands, it says that no seedlings came.
- Once a cross has had 100 batches, both are told so, and neither is told of a further or a late one. The grower still has to say that no more are coming.

### History and mail
- Each move and message adds a line to its cross's history, and is news for the other person. That includes every correction, even to the same day. Editing a listing adds no line.
- The two can send messages even after a cross has ended.
- A member's news is gathered for 15 minutes and sent as one email, which has links and the kinds' names, but nothing that a member has typed. They can turn that off.

### Accounts
- Names read alike if they only differ in capitals, spacing, width or invisible marks. Invited and disabled accounts hold their names, and a name is free again once its owner changes it.
- Anyone can save their own name as it is, or with other capitals if it could be chosen now. An invitation can be sent again under its name.
- Someone joining only hears that a name is taken once their mailed code is right, and can then choose another.
- An admin that the settings add is named "Admin", or if that's taken, "Admin 2" and so on.
- Lowering a role by any amount counts as a demotion. A withdrawn invitation frees its name and address, and enabling or promoting its sender doesn't bring it back.

### Older data
- An offer or a cross that was saved without its dates takes those that its listings have at the upgrade.
- A count that was saved before there were batches is batch 1, and the last. It's confirmed if the count was.
