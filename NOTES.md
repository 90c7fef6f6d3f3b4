# Notes

## Rules that always hold
### Who may see and do what
- **Anyone** can make an account and start a trip, and then holds its purse. Nobody is in charge of the site.
- **Someone with a trip's link** sees its name, its currencies, who holds the purse and the names that are waiting to be taken, and can join it.
- **A traveler** sees all of their trip. They record their own exchanges, and record or remove repayments that they made or got.
- **The purse holder** is a traveler who also enters, corrects and removes purchases, accepts or turns down waiting exchanges, adds and removes travelers, sets how many people each counts as, closes and reopens the purse, and can rename the trip or hand the purse on. Nobody else can, or can take their place. Not even the holder can put someone's account on the trip.
- **Someone who has left or been removed** can only read their own statement. Its figures may move with the others' spending, but they're sent no link, spreadsheet, other entry, other headcount or other balance. Of the history they're sent only the removals of their own repayments. Of a closing they're sent only that there is one, and their own part in it.
- **Anyone else** sees nothing of a trip, and can't tell that it exists. Nobody sees another's email address.

### Money
1. What everyone put in equals the spending plus the cash left, in both currencies, to the cent. A closing accounts for all the cash that was left, just as exactly.
2. The oldest cash is spent first, and costs what its contributor paid for it.
3. No purchase exceeds the cash in the purse on its date. An earlier one can't leave a later one short.
4. Nobody can record, correct or remove an exchange for someone else, except that the holder can turn down one that's waiting.
5. An exchange is locked once a saved purchase has drawn on it, or the purse has been closed with it. It then never changes, even if it or the purchase was a mistake, and only goes when its trip is deleted.
6. Each share of a purchase, or of a closing's loss, is its exact part by headcount, rounded up or down to a cent. The shares add up to the whole, and what some owe is exactly what the others are owed.
7. Nobody but the holder can change what a purchase costs. Neither a closing nor a headcount changes that, and a headcount changes nobody's cash in the purse.
8. If everyone takes back just their own cash, a closing changes no balance.
9. A closed purse is empty, and its exchanges, purchases and headcounts can't change, even in a way that would move no balance. Only a repayment or reopening changes anyone's balance.
10. A trip's currencies never change, and a repayment is never edited.
11. Every change to the money goes in the trip's history, in the name of whoever made it. Nobody can edit the history, or add to it in any other way.
12. A statement gives its reader the balance that the trip's travelers see for them. It lists each repayment that was ever recorded to or from their name just once, as standing or as removed, and none between other people.

### The page
13. From 360 to 1,920 pixels wide, no screen cuts off an amount, a rate or a name, or breaks an amount of up to nine digits or a word of up to twelve letters.

## Other rules
### Trips and travelers
- A trip has one home currency and one foreign one. For a second country, start a second trip.
- A trip has room for 30 travelers (however many people they count as), 300 exchanges (with those that are waiting), 2,000 purchases and 300 repayments. Someone who is on 100 trips can't start another, though they can join one. Statements don't count toward that.
- The holder can delete a trip just when its purse isn't closed, it has no purchases now, and it has never had a repayment or anyone else's exchange, even a waiting one. That means anyone but whoever holds the purse now, and includes an earlier owner of their name. Its history and its statements go with it.
- The holder can add someone by name, who then shares purchases without an account. Whoever joins under that name becomes them. If it's removed before it's taken, nobody can join under it until the holder adds it again.
- The holder can free a name that someone else has taken, unless that person has an exchange, even a waiting one.
- No two travelers on a trip have the same name, leaving aside case, extra spaces and invisible characters. Letters that only look alike, such as a Latin and a Cyrillic B, count as different. A new name can't be wholly invisible, or set the direction of text.
- Anyone but the holder can leave. The holder may remove, and still charge, someone who owes or is owed. Either way the trip's link is replaced, and with the new one they come back as who they were.

### Entries
- A date can't be before 2000, or later than today is anywhere on Earth.
- An amount has at most nine digits, or twelve in a closing. It can be typed as 1,250.50 or 1.250,50. One that could be read two ways is refused, except that in a currency with three decimals, 1.250 always means one and a quarter.
- Cash is in the purse from the start of its exchange's date. An exchange may be recorded late, with its true date, and purchases are then priced again.
- Until the purse is closed, its cash is still its contributors', and is no part of what anyone owes. Cash that someone is given during the trip is a purchase of the kind "Cash handed out", and is shared like any other.
- Who pays a purchase's odd cents goes by the number that it was given when it was recorded.
- If both sides record a repayment at once, the second is refused.

### Cash that's waiting
- An exchange that anyone but the holder records or corrects waits until the holder accepts it. Until then it counts in no price, balance, total or spreadsheet, every traveler sees it on the overview, and its contributor can correct or remove it. Saving it unchanged isn't a correction.
- It goes on waiting if its contributor leaves, or is handed the purse. A new holder accepts their own like any other.
- Turning it down removes it. Neither that nor accepting it goes through if it isn't as the holder saw it. Once accepted, it goes by its own date and the order in which it was first recorded, and can't be turned down.
- An exchange's form shows its rate as it's typed. That form warns its contributor, and the overview warns the holder, if purchases would be priced again or if the rate is odd: under 0.8 or over 1.25 times that of the trip's other accepted cash, or of the other waiting cash if there's none.
- A purchase that's refused for lack of cash names each waiting exchange that's dated on or before it.
- Exchanges that were saved before any had to wait count as accepted. One that had been unlocked by then stays so, until it's spent again or the purse is closed.

### Counting as more than one
- A traveler's headcount is how many people they count as. It's a whole number from 1 to 9, and starts at 1. The holder sets it on Travelers, for anyone who can share a purchase, even someone who has no account.
- It goes for every purchase, including those that are already entered. It stays with the name when someone leaves, comes back or joins under it, and when the name is freed.
- The history tells of each change, with the old number and the new. If the number has changed since the holder saw it, they're asked which to keep.
- A headcount above 1 is shown beside the name on Travelers, wherever sharers are ticked, on a receipt, and on its owner's statement. The purchase form gives the amount for one person, if more than one name is ticked.

### Closing the purse
- The holder closes it from Settle up, and the trip is then marked as closed. They give a date, the cash that each traveler takes, any cash that was changed back with the home money that it fetched and who has that, and who shares the loss. Any other cash is missing. Anyone who can share a purchase can be named, and a blank or a zero means none.
- Everyone first takes from their own cash, oldest first. Those who take more then draw on the oldest that remains, in the order that they were first on the trip. Each pays at the exchange's rate, rounded as for a purchase.
- The loss is the cost of the cash that nobody took, less the home money, and may be a gain. Its odd cents fall as they did in the figures that the holder saw. None of this is spending.
- A closing is refused if it's dated before an exchange or a purchase, takes and changes back more than the purse has, has only one of the cash changed back and its home money, or has nobody ticked. It's also refused while an exchange is waiting, or if the exchanges, purchases or headcounts aren't as the holder saw them. A new repayment or traveler doesn't stop it.
- Reopening takes the closing away and keeps the repayments. It's refused if the closing isn't the one that the holder saw. The history keeps each closing's figures as they were.

### Statements
- Someone who has gone finds an up-to-date statement among their trips. It has the trip's name, its holder, their balance, and their cash in the purse with its cost. It lists their exchanges that stand (even waiting ones) with what's been spent, their shares of the purchases that stand, and their repayments with the other side's name.
- Removed repayments come after those that stand, and count in no balance. Each says who removed it, and on what day in the reader's time zone.

### Tables and searches
- A table's rows become cards when it's narrow, or when its columns wouldn't fit, so it never scrolls sideways. A rate may wrap at its "=", and a long name may scroll in the field where it's typed.
- In "Start a trip", a whole code, in capitals or small letters, puts its own currency ahead of the other matches.
- Searching Purchases finds a price, a cost at home or the reader's share as it's shown, with or without thousands separators. Those columns sort by size.
