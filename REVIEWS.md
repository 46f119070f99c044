# Reviews

## 2027-01-08, at 8869955

### What was tried
I read the server and the page, and ran the built server, both through its calls and in Chromium, in both languages and at phones' widths.

These held up:
- **Splitting:** odd weights and counts, a visitor's call, Back and reload, an edit in another tab, two splits racing an acceptance 30 times, a reply lost for 50 seconds, and the same call again after a crash.
- **The rest:** dates up to the year 9999, huge item ids, removing flights from the form, and inviting or disabling people out of turn.
- **Size:** with 450 pilgrims and 20 parcels each, planning took 2.3 s and the overview 2.2 s.

I found no way to break a rule on the server. All four bugs are on the page.

### Bugs, worst first
**1. A weight with a decimal comma can be saved ten times too large, with no warning.** This is on the Indonesian page, in a browser that's set to English (Chromium 156, en-US). No browser set to Indonesian was available to try.
- Input: Budi's bag is 15 kg. At `/trip?lang=id`, he types `17,6` in "Batas bagasi", presses Backspace, types `5`, and saves.
- Right: a limit of 17.5 kg, or a refusal. The Indonesian page writes weights with a comma, and tells people to enter "angka seperti 1,5".
- Seen: the field drops the comma, and the limit is saved as **175 kg**. Budi could then be asked for a 30 kg parcel and accept it, with 2.5 kg really spare. That defeats the spec's main rule.
- It also happens with no slip in the typing. On Post a parcel, type `2,5`, follow the link to the board, press Back, fill in the rest and post. The parcel is **25 kg**. On Edit parcel, `3,5`, a reload and Save give **35 kg**.
- On the split form, `0,6`, Backspace and `5` show and move **5 kg**, and not 0.5.
- A comma that's typed and sent straight away is refused ("Anda mengetik 12,5, yang akan dibaca sebagai 125"). So in that browser a weight can't be entered the way that the page writes it.

**2. After a split that keeps the title, an alert points the carrier at the wrong parcel.**
- Input: the ticket's case 7, which leaves two parcels called Books, of 3 kg and 1 kg. One companion accepts both. The sender takes back the 1 kg one, and the carrier opens the 3 kg one.
- Right: the carrier can tell which parcel to take out of their bag. Keeping the title is the form's default.
- Seen: on the screen of the 3 kg parcel, which they're still carrying, just under "Accepted by …", it says "… canceled your acceptance of “Books”. Take it out of your bag, and return it to its sender." The alert has no weight, contents or link, there or on My trip. Whoever follows it returns 3 kg that the app still counts, and flies with 1 kg that it doesn't.

**3. Searching the leader's unplaced parcels for a reason gives the wrong rows.**
- Input: on Overview, with one parcel under each of "Too heavy for any bag", "Nobody offers to go there" and "Sender needs to ask", search for words from that column.
- Right: the rows that show those words, as with a title or an airport.
- Seen: `Too heavy` and `needs` give "No results", as do `Terlalu berat` and `meminta` in Indonesian. `Nobody` also finds the parcel whose reason is "Sender needs to ask", and `room` finds the one that's "Too heavy for any bag".

**4. A long title without spaces makes its parcel's screen too wide for a phone.**
- Input: open a parcel called `Kurma,sajadah,tasbih,mukena,cokelat` at 360 px.
- Right: the title wraps, as it does on the board.
- Seen: the page is 456 px wide. With a title of 58 characters it's 730 px.

### Gaps for the owner to decide
NOTES.md or README.md allows each of these. I tried each, and it could hurt someone.
- **A parcel can be handed over at takeoff, without the sender hearing why.** A carrier who had just left moved a landing from two days ahead to today, and handed the parcel over. That removed the sender's alert about the new date, and a leader couldn't undo it. The carrier then moved the departure later, and accepted another 5 kg into the same 5 kg of room.
- **A flight that left earlier than was entered can't be recorded.** The true departure is refused as past. The sender could then split the parcel, which took it off the list of a carrier who would be in the air with it.
- **Moving a past departure later reopens parcels that may be checked in.** A split that had been refused as "on its way" then went through, and the parcel left its carrier's list and count. The carrier did get an alert.
- **When a carrier is disabled after leaving, the sender gets no alert.** The parcel is flagged, but its screen no longer gives the flight or the landing date. Nobody can mark it as handed over, and a leader's cancellation puts it back on the board as needing a carrier.
- **A disabled sender's parcel vanishes when its acceptance is canceled.** The carrier is told to return it to its sender, but the alert doesn't say who that is, and the parcel's screen says only that it was withdrawn.
- **The alert for a split doesn't say that there are now two parcels.** It says that the parcel was "changed", and goes once the carrier accepts the smaller one. Nothing tells them to take the other part out of their bag.
- **A "no" that crosses with a split counts against the lighter parcel.** A companion's no to 12 kg, arriving just after the split, replaced the sender's request for the part that was left.

### Also noticed
- A phone number is refused if it has dots, or the invisible marks and non-breaking spaces or hyphens that pasting can bring. The message doesn't say what's wrong with it.
- If Edit parcel has a change to "1 × Kettle" while another tab splits the kettle off, its question calls that item “1”: "Goods contents: “1” was removed while you were editing".

## 2027-01-08, a second review, at 9cb6bfd
The code is as it was for the review above, whose bugs and gaps aren't repeated here.

### What was tried
I read the server and the page, and ran the built server through its calls and in Chromium, looking where that review hadn't.

These held up:
- **Saved data:** opening it from two earlier releases (a5ed554 and b1d7d94) after a crash, with the old page still open, and through a link. The server wouldn't start on data that was cut short or damaged, or go back to an earlier release, and said why. A second server on the same data waited.
- **Mail:** a relay that refused, put off or hung on some addresses still sent the others. An invitation made while it was down arrived after a crash and a restart.
- **Accounts:** joining by code, being let in, demoted and disabled with the page open, and Back after signing out and signing in as someone else.
- **Open screens:** a departure passing, the carrier changing under a confirmation, ticks when going between two parcels, a trip edited from two places, double taps, nine tabs, and six pairs of language and time zone.
- **Many at once:** of 40 companions who accepted one parcel together, one got it. With 300 parcels, the calls for 450 first screens took 2.9 s in all.

I couldn't try out/backup or the Dockerfile, since `stet deploy docker` needs a tool that wasn't installed.

### Bugs, worst first
**1. A word in Arabic script scrambles the phone number to call, and the carrier's list of contents.**
- Input: Siti posts a parcel with 2 of `Kurma عجوة`, 12 of `Prayer mats` and 1 of `Kettle`. It's met by `عمر`, on `0812 3456 7890`. Budi accepts it, and opens My trip.
- Right: the number reads as it was typed, and each quantity stays beside its item. The form accepts these words, and this is the list that he shows at check-in or customs.
- Seen: the number is drawn as **7890 3456 0812**, there and on the parcel's screen. With the name `Ustadz Umar عمر`, `+62 812-3456-7890` is drawn as **7890-3456-812 62+**. The links are right, but whoever reads a number out or copies it by hand gets it wrong.
- The list reads, from left to right, **2 × Kurma 12**, then the Arabic word, then **× Prayer mats** with no quantity. With 2 of `تمر`, 12 of `سجادة` and 1 of `Kettle`, it begins **2 × 1** and ends **× Kettle**. The parcel's own screen lists the first example properly.
- The page's text is in the right order, so this only shows in a picture of it.

**2. A sender can erase a companion's "no", and the parcel is then planned for that companion.**
- Input: only Budi can take Siti's Carpet (5 kg, Makassar), and he says no. Hasan plans, and it gets nobody. Siti taps Ask beside Budi, and then Cancel. Hasan plans again.
- Right: it still gets nobody, and the overview still says "Everyone with room said no". Rule 19 says that a planned carrier hasn't said no. Budi hasn't changed his answer, the goods are the same, and nobody is asking him.
- Seen: Budi is its planned carrier, and the overview says "Sender needs to ask". The leader can no longer see that he refused.

**3. A reload drops a new phone number for whoever meets a parcel, with no warning.**
- Input: on Edit parcel, change only "Their phone", from `0812 111` to `0813 222`, and reload.
- Right: the new number is put back, or a notice says that it was lost, as happens with a name or a weight.
- Seen: the form has `0812 111` again, and no notice, so Save would leave the carrier with the old number. If the name was changed too, the notice quotes the name and leaves out the number.

**4. Ordinary routes and names make two screens too wide for a phone.**
- Input: Budi collects his bag in Jakarta, Makassar and Kendari, with 16.5 kg spare to each. Anyone opens Board at 360 px.
- Right: his airports wrap inside their card.
- Seen: the page is 465 px wide, and Kendari is wholly off the screen. Jakarta and Palangka Raya alone give 375 px.
- Also, once a carrier called Muhammad Abdurrahman has left, their parcel's Indonesian screen is 387 px wide. With Hidayatullah after that name it's 473 px. Unlike the earlier review's title, these have spaces to break at.

**5. One refusal is in English on the Indonesian page.**
- Input: a pilgrim opens `/people` in Indonesian. A leader who is demoted while on People is led to the same refusal.
- Right: Indonesian, as at `/overview`. README.md makes an exception only for the mail.
- Seen: the heading is "You don't have permission to do that."

### Gaps for the owner to decide
I tried each. No rule forbids it, but it could hurt someone.
- **Typing `Bali` and Enter chooses Balikpapan,** which is on another island. Bali's airport is found only as Denpasar or DPS. The field does show the choice. `Jogja`, `Pangkal Pinang` and `Medina` choose nothing.
- **A landing in the wrong year looks right.** A carrier who leaves on 10 June 2027 can enter a landing on 11 June 2028. The parcel's screen says "on Jun 11", and tells them that they can hand it over "from Jun 11", though that's a year away.
- **A parcel can be met by a sender who won't be there.** With nobody named, a sender who flies only to Surabaya is shown to the carrier as meeting it in Makassar. Neither is warned.
- **A carrier gets no alert when someone else is to meet the parcel.** One who has noted the first name and number goes on looking for that person.
- **The link that calls whoever meets a parcel adds no country code.** `62812345678` dials just that, with no `+`, and `0812…` is dialed as a local number, even from a Saudi SIM. The same text makes a right WhatsApp link for a companion, but whoever meets a parcel has no such link.
- **Looking at the board empties a filled-in parcel or first trip.** Once an airport has been picked or a row added, going to Board and Back, or a reload, leaves the form blank. A notice quotes what was typed, but the whole list of contents has to be entered again.

### Also noticed
- Changing the language clears the board's airport filter, and goes back to the overview's first tab.
- A refused trip in Indonesian says "lebih 1.5 kg", where the rest of that page writes 1,5.
