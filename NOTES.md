# Notes

## Open questions
None.

## Rules that must always hold
The *donor* is the member whose pollen it is. The *grower* is the member who has the mother plant.

### Matching
- Pollen is never suggested if it expires before the flower opens, or has expired already.
- I'm suggested all the pollen that suits my plant and no other: it's someone else's, it's still listed, it's of a kind that I want, it has a portion left, and my flower isn't over.
- The pollen that expires soonest comes first.
- Pollen is good through the end of its use-by day in Singapore.
- Nobody can agree to a cross whose pollen expires before the flower opens, or has expired already.

### Portions
- A portion is promised when both people have agreed on the shares. Asking holds nothing, so several people may ask for the last portion, and the first agreement gets it.
- No more portions are promised than the donor has, so the last one is promised only once.
- Each agreed cross takes exactly one portion, at the moment that it's agreed. Only calling it off gives that back, and never after the hand-over.
- My portion is only used for good when I say that I've handed it over.

### Shares
- Nothing is agreed until one of the two has offered shares and the other has accepted those very shares.
- Nobody can accept my offer for dates of theirs that I didn't see when I made it.
- Shares never change after both have agreed.
- The two people and the two parents of a cross never change, and no cross is ever erased.
- Every seedling that's counted goes to one of the two, and any odd one goes to the grower. The donor's share is rounded down to a whole seedling, and the grower gets the rest.
- A cross that was dropped or called off never comes back, and no cross goes back to an earlier stage.
- Only the grower records the pollination, counts the seedlings, or records that none came. Once the donor has confirmed getting theirs, the count is final.

### Who may see and do what
- A visitor sees only the welcome page, where they can sign in or join.
- A member sees the list of kinds, the pollen and plants that are listed, and their owners' names. They never see anyone's email address.
- Nobody can take a name that reads like another member's.
- Once my listing is off the list, its notes and area are only shown to someone who has agreed on a cross with it that hasn't been called off. Its dates stay on every cross.
- Only I can list or edit my pollen and my plants. Disabling me takes them off the list.
- Only the two people in a cross can see it, act on it, or read and write its messages. The secretary and admins can't.
- A cross's history is never rewritten.
- Only the secretary or an admin can change the list of kinds. They also invite members and disable them, and can see their email addresses.
- Only an admin can make someone the secretary.

### Allowances
- A member can have at most 2,000 plants and 2,000 lots of pollen, counting those that are off the list. A plant can want at most 100 kinds.
- In one day, a member can send at most 200 offers, messages and corrections of a count. A step that moves a cross forward or ends it is never refused for that.
- These are for each account. Staff have to disable each account that a flooder opens, and what was sent stays on the other person's screens.

## Other rules
- Anyone who confirms their email address may join. A society that wants only its own members can switch to invitations in share/joining.stet.
- Shares are whole percentages, so a third is 33%.
- Either the grower or the donor can make the first offer. Until they agree, either can offer other shares or end it.
- An offer can't be accepted while the accepting person's own dates (the flower's first or last day, or the use-by date) differ from those that it was made for. Both see why, and either can offer again, at the same shares too. Putting the dates back restores the offer. The maker's own edits don't have this effect.
- A cross shows its listings' dates until it's pollinated, or ends without that. It then keeps the dates that it had at that moment.
- An offer or a cross from a release that didn't save its dates takes those that its listings have at the upgrade.
- A plant and a lot of pollen have one cross under way at a time. A plant can have crosses with several donors.
- If the dates are edited after both have agreed, the agreement stands, and both are warned if the pollen will no longer last.
- Either of the two can call off an agreed cross until the hand-over is recorded. The portion is then free again, and the shares stay on record as they were.
- Others can tell from the number left that a portion was promised, and if only one plant wants that kind, they can guess to whom.
- Only the donor records the hand-over, though one that a grower recorded in an earlier release stands. The grower then records the pollination, on a day from the first offer to today.
- The grower can correct the count, or record that no seedlings came, until the donor confirms. Seedlings that come up late are still shared as agreed.
- A donor disputes a count by not confirming it, and by message. Every count stays in the history.
- Messages go on after a cross has ended. Unwanted ones are for staff, who can disable the sender.
- A listing's kind can't be edited, and a listing is never deleted. Its owner can take it off the list and put it back, and crosses that were agreed go on.
- A cross keeps the names that its two plants had at the first offer.
- While my partner is disabled, each of our unfinished crosses says that they're no longer an active member, which changes nothing that I may do. A cross whose count is unconfirmed is unfinished, and one where no seedlings came is finished.
- A use-by date or a flower's last day can't be set to a day that has passed.
- Pollen that expires on the same day is suggested in the order that it was listed.
- Two kinds can't have the same name, whatever its capitals or spacing. A retired kind can't be chosen, but listings that have it still match.
- The secretary may rename a kind that's in use, since botanical names get revised. The new name shows on agreed and finished crosses too.
- Members' names are compared as kinds' are, without their capitals, spacing, width or invisible marks. Letters from different alphabets count as different, even if they look alike. Invited and disabled accounts hold their names, and a name is free again once its owner changes it.
- Someone joining only hears that a name is taken once their mailed code is right, and can then choose another.
- Accounts that shared a name in an earlier release keep it. Anyone can change their own name's capitals, and an invitation can be sent again.
- An admin that the settings add is named "Admin", or if that's taken, "Admin 2" and so on.
- A member's news is gathered for 15 minutes and sent as one email, which has links and the kinds' names, but nothing that a member has typed. They can turn that off.
