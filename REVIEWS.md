# Reviews

## 2027-01-08, at 8869955

### What was tried
I read the server and the page, and ran the built server, both through its calls and in Chromium, in both languages and at phones' widths.

These held up:
- **Splitting:** odd weights and counts, a visitor's call, Back and reload, an edit in another tab, two splits racing an acceptance 30 times, a reply lost for 50 seconds, and the same call again after a crash.
- **The rest:** dates up to the year 9999, huge item ids, removing flights from the form, and inviting or disabling people out of turn.
- **Size:** with 450 pilgrims and 20 parcels each, planning took 2.3 s and the overview 2.2 s.

I found no way to break a rule on the server. All four bugs are on the page.

### Bugs, worst first
**1. A weight with a decimal comma can be saved ten times too large, with no warning.** This is on the Indonesian page, in a browser that's set to English (Chromium 156, en-US). No browser set to Indonesian was available to try.
- Input: Budi's bag is 15 kg. At `/trip?lang=id`, he types `17,6` in "Batas bagasi", presses Backspace, types `5`, and saves.
- Right: a limit of 17.5 kg, or a refusal. The Indonesian page writes weights with a comma, and tells people to enter "angka seperti 1,5".
- Seen: the field drops the comma, and the limit is saved as **175 kg**. Budi could then be asked for a 30 kg parcel and accept it, with 2.5 kg really spare. That defeats the spec's main rule.
- It also happens with no slip in the typing. On Post a parcel, type `2,5`, follow the link to the board, press Back, fill in the rest and post. The parcel is **25 kg**. On Edit parcel, `3,5`, a reload and Save give **35 kg**.
- On the split form, `0,6`, Backspace and `5` show and move **5 kg**, and not 0.5.
- A comma that's typed and sent straight away is refused ("Anda mengetik 12,5, yang akan dibaca sebagai 125"). So in that browser a weight can't be entered the way that the page writes it.

**2. After a split that keeps the title, an alert points the carrier at the wrong parcel.**
- Input: the ticket's case 7, which leaves two parcels called Books, of 3 kg and 1 kg. One companion accepts both. The sender takes back the 1 kg one, and the carrier opens the 3 kg one.
- Right: the carrier can tell which parcel to take out of their bag. Keeping the title is the form's default.
- Seen: on the screen of the 3 kg parcel, which they're still carrying, just under "Accepted by …", it says "… canceled your acceptance of “Books”. Take it out of your bag, and return it to its sender." The alert has no weight, contents or link, there or on My trip. Whoever follows it returns 3 kg that the app still counts, and flies with 1 kg that it doesn't.

**3. Searching the leader's unplaced parcels for a reason gives the wrong rows.**
- Input: on Overview, with one parcel under each of "Too heavy for any bag", "Nobody offers to go there" and "Sender needs to ask", search for words from that column.
- Right: the rows that show those words, as with a title or an airport.
- Seen: `Too heavy` and `needs` give "No results", as do `Terlalu berat` and `meminta` in Indonesian. `Nobody` also finds the parcel whose reason is "Sender needs to ask", and `room` finds the one that's "Too heavy for any bag".

**4. A long title without spaces makes its parcel's screen too wide for a phone.**
- Input: open a parcel called `Kurma,sajadah,tasbih,mukena,cokelat` at 360 px.
- Right: the title wraps, as it does on the board.
- Seen: the page is 456 px wide. With a title of 58 characters it's 730 px.

### Gaps for the owner to decide
NOTES.md or README.md allows each of these. I tried each, and it could hurt someone.
- **A parcel can be handed over at takeoff, without the sender hearing why.** A carrier who had just left moved a landing from two days ahead to today, and handed the parcel over. That removed the sender's alert about the new date, and a leader couldn't undo it. The carrier then moved the departure later, and accepted another 5 kg into the same 5 kg of room.
- **A flight that left earlier than was entered can't be recorded.** The true departure is refused as past. The sender could then split the parcel, which took it off the list of a carrier who would be in the air with it.
- **Moving a past departure later reopens parcels that may be checked in.** A split that had been refused as "on its way" then went through, and the parcel left its carrier's list and count. The carrier did get an alert.
- **When a carrier is disabled after leaving, the sender gets no alert.** The parcel is flagged, but its screen no longer gives the flight or the landing date. Nobody can mark it as handed over, and a leader's cancellation puts it back on the board as needing a carrier.
- **A disabled sender's parcel vanishes when its acceptance is canceled.** The carrier is told to return it to its sender, but the alert doesn't say who that is, and the parcel's screen says only that it was withdrawn.
- **The alert for a split doesn't say that there are now two parcels.** It says that the parcel was "changed", and goes once the carrier accepts the smaller one. Nothing tells them to take the other part out of their bag.
- **A "no" that crosses with a split counts against the lighter parcel.** A companion's no to 12 kg, arriving just after the split, replaced the sender's request for the part that was left.

### Also noticed
- A phone number is refused if it has dots, or the invisible marks and non-breaking spaces or hyphens that pasting can bring. The message doesn't say what's wrong with it.
- If Edit parcel has a change to "1 × Kettle" while another tab splits the kettle off, its question calls that item “1”: "Goods contents: “1” was removed while you were editing".
