# Reviews

## 2027-01-09, at 00bf66a
One small bug was found, and one flaw of layout. No data was lost, no fit or answer broke a rule, and nobody could open or change what isn't theirs.

### What was tried
This used the built server, over HTTP and in Chromium, and scenes that aren't committed.
- **Callers:** a visitor, a family and a volunteer on the editors' calls and on someone else's inquiry; an editor on an admin's invitation; a repeated save; eight saves of one note at once; a restart after `kill -9`; and a volunteer signing in on a browser that an editor had just used.
- **Notes:** 500 and 501 characters, emoji, separate accents and control characters, and the longest and oddest names of cemeteries. A note was changed, cleared or moved to another cemetery while an editor typed, and changed while a volunteer was confirming a reading. Others were saved offline, with a lost reply, or from one of two note forms on a screen.
- **Readings and directions:** disagreements, miscounts, second looks, a change of grave, and the gaps that README.md and NOTES.md name.
- **Size:** 3,000 open inquiries at one cemetery, with 3,000 readings. The lists came in 0.03 s. Saving a full note there took 4 s.

### Bugs
1. **Directions and notes may quote a reading of a double name, if its hyphen was worn.**
   - Input: a family asks for Nowak-Kowalska, died 1912. Bo reads `NOW?K?KOWAL?KA`, typing the worn hyphen as the form says to, and the desk shows "Could fit". The editor asks for another visit, with the directions "Last read as NOW?K?KOWAL?KA. Please look again."
   - Right answer: refused, as `NOW?K-KOWAL?KA` is. SPEC.md keeps the name and others' readings from a volunteer who hasn't read the stone. README.md only warns of a quoted reading that differs from the name or shows no more than half of it, and this one fits, and shows 11 of its 14 characters.
   - What it did: saved the directions, and sent them to Cy, who hadn't read the stone. It took the same reading in the cemetery's note. It also takes `O?BR?EN` for O'Brien and `WEI?MANN` for Weißmann, though it refuses `O'BR?EN` and `WEIßM?NN`.
2. **A link in "Section, row and grave" runs off a phone's screen** (layout only).
   - Input: that field is `https://mapy.example/cmentarz/stary/kwatera_4_rzad_2_grob_17_przy_murze_polnocnym`, and a volunteer opens the grave on a screen 390 pixels wide.
   - Right answer: it wraps, as a link in the note does.
   - What it did: the page grew to about 620 pixels, so the volunteer has to scroll sideways.

### For the owner to decide
README.md or NOTES.md allows each of these, and each was seen. They could still hurt someone.
1. **One miscount can turn a family away for good.** For Wiśniewska, Bo counts ten characters and reads `??????????`, and Cy counts nine and reads `WIŚNIE???`. The stone "Doesn't fit", and "Not a match" was accepted. So it was for `NOWAK ? KOWALSKA` alone, against Nowak-Kowalska. Should one reading be enough for a no?
2. **A slip can't be taken back.** Bo reads `WISNIEWSKA` and Cy `WIŚNIEWSKA`. Bo looks again and agrees with Cy, but "Confirmed" is still refused. The only way round is to call the same stone a different grave.
3. **A family who volunteers can read their own stone for a relative.** Bo asked about Żak at grave 7, and so did another account. Bo's reading alone got the other inquiry "Confirmed", with nothing to mark it.
4. **A cemetery that has the family's name loses its note.** For Rakowicki, "Cmentarz Rakowicki, Kraków" is refused. "The big cemetery, Kraków" is accepted, but it's another cemetery, so that grave has no note. The real cemetery's note then accepted "Mr Rakowicki has the key."
5. **One inquiry can rule what a whole cemetery's note says.** "Klucz jest u proboszcza" (the priest has the key) stops volunteers from being sent for the surname Klucz. "Gate code 1925" is refused while any range there includes 1925.
6. **Rewording a note can give the name away.** Volunteers go on reading "Mrs Nowak" in a note while an inquiry for Nowak waits to be sent there. They can then see that word go just as a new grave appears.
7. **A pasted link can carry the name.** For Wiśniewska, `https://graves.example/Wi%C5%9Bniewska` was accepted in "Section, row and grave", which the editor's form fills from what the family typed. So was `W I Ś N I E ? S K A` in the directions.
8. **The editors' list shows the cemetery that the family typed,** even once volunteers have been sent to another. So it doesn't show which inquiries share a note.

## 2027-01-09, a second review, at 4d26a1a
This looked where the first didn't. It found one bug that can lead to a wrong answer or lost directions, two small ones, and a flaw of layout. The first review's bugs are still open.

### What was tried
This used the built server, over HTTP and in Chromium, and one scene that isn't committed.
- **Forms:** changing the directions under a volunteer in a dozen ways, such as after "Look again", offline, after a reload and after their session ended. Also the choice of stone, answering as a reading comes in, the form for asking, the searches, and long names on a phone.
- **Fits:** 150 random inquiries, on which the page, the server and a separate model all agreed, and 23 names in odd letters and spaces.
- **Upgrades:** data from 14f7a1b, opened directly and through df784aa, 1f8edb3 and c1be49b, with old pages left open. Nothing was lost, and a release that would have dropped data refused to start.
- **Mail and accounts:** an SMTP relay on this machine that refused, deferred or was down across a `kill -9`. Also resets, joining with an invited or taken address, two admins demoting each other at once, and changes of ADMIN_EMAIL.
- **Storage and size:** two servers on one folder, and a journal that was cut short, damaged or missing. The server recovered, warned or refused to start. With 600 inquiries of ten spellings each, listing them and saving a note each took under 2 s, as did opening one that had 200 readings.
- **Not tried:** a relay with TLS or a login, and `out/backup`, since `stet deploy docker` needs a tool that this machine lacks.

### Bugs
1. **After signing in again, a save isn't stopped by what changed meanwhile. So a reading of one grave can be saved for another.**
   - Input: a family asks for Nowak, died 1912. Volunteers are sent to "Grave 7", and Cy reads `Z????????`. Bo opens the grave, and types `ZIELIŃSKI` and 1887. Bo's session then ends, since the password is changed on another device. The editor asks for another visit, to "Grave 9", as a different grave. Bo signs in with the dialog that the page shows, and presses "Save my reading" and "Save".
   - Right answer: the save is stopped, as it is if the session doesn't end. NOTES.md says, "If the directions change while a volunteer is typing, their first save is stopped."
   - What it did: the line under the heading turned to "Grave 9" with no notice, the typing stayed, and the first press saved it. Grave 7's reading now counts for Grave 9, and can't be removed. The desk showed "Doesn't fit", and "Not a match" was accepted for a stone that nobody had visited.
   - The save also goes through if the session reaches the end of its 30 days, or the account is disabled and enabled again.
   - Editors aren't stopped either. One typed "Take a torch" and lost their session, while another saved the directions "Behind the oak". The first signed in, and one press replaced those directions, which their field had never shown. "Confirmed" likewise went at the first try, after a reading with the remark "Wrong grave" had come in. Both are stopped if the session doesn't end. A cemetery's note is stopped either way.
2. **Directions accept a name with an initial in front, and a quoted year with the Polish "r."**
   - Input: for Nowak, died 1912, the directions `Photo: JNowak.jpg`, `ŚPNowak` or `Last read as 19?2r.`
   - Right answer: refused, as `Photo: JanNowak.jpg`, `zm. 1912r.` and `Last read as 19?2 r.` are. SPEC.md keeps the name and the year from volunteers. README.md only warns of a name that's run into another word "with no capital", and of a quoted reading that differs or shows no more than half.
   - What it did: saved each. It also took `NOWAKJan`, and `1 9 1 2`, though it refuses `N O W A K`.
3. **The editors' search misses a double name that was typed with spaces round its hyphen.**
   - Input: a family asks for `Nowak - Kowalska`, and gives `Nowak-Kowalska` as another spelling, which is dropped as a repeat. An editor searches that pile for `Nowak-Kowalska`.
   - Right answer: it's found. NOTES.md says that a search finds an inquiry by any of its spellings, and that spaces next to a hyphen aren't characters.
   - What it did: left it out, and listed only the inquiries that were typed with no spaces. `Kowalska` finds it.
4. **A disagreement near the end of a long surname widens the page on a phone** (layout only).
   - Input: Bo reads `WIŚNIEWSKA-KOWALSKA` and Cy `WIŚNIEWSKA-KOWALSKI`. Bo opens the grave, or an editor the inquiry, on a screen 390 pixels wide.
   - Right answer: only the table of readings scrolls sideways, as when Cy reads `WIŚNIEWSKA-KOWALSK?`.
   - What it did: the whole page grew to 534 pixels. It begins at about 13 characters, as with `SZCZEPANOWSKA` and `SZCZEPANOWSKI`.

### For the owner to decide
Each of these was seen, and could fairly be meant.
1. **An upgrade can leave an answer above a fit that contradicts it.** An early release sent "Not a match" for Nowak-Kowalska, read as `NOWAK - KOWALSKA`. That family now sees it above "The reading matches in full". Rule 14 allows that, but nothing explains it to them, and nobody is told to look again.
2. **Directions from an earlier release aren't checked again.** For Kozioł, "Grób Kozłów, K O Z I O Ł" was still sent to a volunteer after the upgrade, and their reading got "Confirmed".
3. **Letters of two alphabets that look alike make a final no.** For Ковальскій, a volunteer with no Cyrillic І on their keyboard types `КОВАЛЬСКIЙ` with a Latin I. The stone "Doesn't fit", no near miss is pointed out, and "Not a match" was accepted.
4. **A changed plot doesn't clear "The same stone" once that has been clicked,** even if it was already chosen. `NOWAK` from Grave 7 and 1912 from Grave 9 then matched in full, under the warning that the place had changed. That warning also shows if the cemetery's name differs only in case and spaces, which README.md calls one cemetery.
5. **A second look that comes too late is thanked.** If the inquiry closes before Bo's second reading is saved, the page says "Thank you. Your reading is saved", meaning the first. Only the notices say that the new one may not be.
6. **A disabled admin's invitations still work.** One invited another address as an admin and was then disabled. The link still made a working admin, so whoever disables someone has to look for their invitations too.
7. **A family that's answered while their account is disabled gets no mail,** even once it's enabled again.
