# Reviews

## 2027-01-09, at 00bf66a
One small bug was found, and one flaw of layout. No data was lost, no fit or answer broke a rule, and nobody could open or change what isn't theirs.

### What was tried
This used the built server, over HTTP and in Chromium, and scenes that aren't committed.
- **Callers:** a visitor, a family and a volunteer on the editors' calls and on someone else's inquiry; an editor on an admin's invitation; a repeated save; eight saves of one note at once; a restart after `kill -9`; and a volunteer signing in on a browser that an editor had just used.
- **Notes:** 500 and 501 characters, emoji, separate accents and control characters, and the longest and oddest names of cemeteries. A note was changed, cleared or moved to another cemetery while an editor typed, and changed while a volunteer was confirming a reading. Others were saved offline, with a lost reply, or from one of two note forms on a screen.
- **Readings and directions:** disagreements, miscounts, second looks, a change of grave, and the gaps that README.md and NOTES.md name.
- **Size:** 3,000 open inquiries at one cemetery, with 3,000 readings. The lists came in 0.03 s. Saving a full note there took 4 s.

### Bugs
1. **Directions and notes may quote a reading of a double name, if its hyphen was worn.**
   - Input: a family asks for Nowak-Kowalska, died 1912. Bo reads `NOW?K?KOWAL?KA`, typing the worn hyphen as the form says to, and the desk shows "Could fit". The editor asks for another visit, with the directions "Last read as NOW?K?KOWAL?KA. Please look again."
   - Right answer: refused, as `NOW?K-KOWAL?KA` is. SPEC.md keeps the name and others' readings from a volunteer who hasn't read the stone. README.md only warns of a quoted reading that differs from the name or shows no more than half of it, and this one fits, and shows 11 of its 14 characters.
   - What it did: saved the directions, and sent them to Cy, who hadn't read the stone. It took the same reading in the cemetery's note. It also takes `O?BR?EN` for O'Brien and `WEI?MANN` for Weißmann, though it refuses `O'BR?EN` and `WEIßM?NN`.
2. **A link in "Section, row and grave" runs off a phone's screen** (layout only).
   - Input: that field is `https://mapy.example/cmentarz/stary/kwatera_4_rzad_2_grob_17_przy_murze_polnocnym`, and a volunteer opens the grave on a screen 390 pixels wide.
   - Right answer: it wraps, as a link in the note does.
   - What it did: the page grew to about 620 pixels, so the volunteer has to scroll sideways.

### For the owner to decide
README.md or NOTES.md allows each of these, and each was seen. They could still hurt someone.
1. **One miscount can turn a family away for good.** For Wiśniewska, Bo counts ten characters and reads `??????????`, and Cy counts nine and reads `WIŚNIE???`. The stone "Doesn't fit", and "Not a match" was accepted. So it was for `NOWAK ? KOWALSKA` alone, against Nowak-Kowalska. Should one reading be enough for a no?
2. **A slip can't be taken back.** Bo reads `WISNIEWSKA` and Cy `WIŚNIEWSKA`. Bo looks again and agrees with Cy, but "Confirmed" is still refused. The only way round is to call the same stone a different grave.
3. **A family who volunteers can read their own stone for a relative.** Bo asked about Żak at grave 7, and so did another account. Bo's reading alone got the other inquiry "Confirmed", with nothing to mark it.
4. **A cemetery that has the family's name loses its note.** For Rakowicki, "Cmentarz Rakowicki, Kraków" is refused. "The big cemetery, Kraków" is accepted, but it's another cemetery, so that grave has no note. The real cemetery's note then accepted "Mr Rakowicki has the key."
5. **One inquiry can rule what a whole cemetery's note says.** "Klucz jest u proboszcza" (the priest has the key) stops volunteers from being sent for the surname Klucz. "Gate code 1925" is refused while any range there includes 1925.
6. **Rewording a note can give the name away.** Volunteers go on reading "Mrs Nowak" in a note while an inquiry for Nowak waits to be sent there. They can then see that word go just as a new grave appears.
7. **A pasted link can carry the name.** For Wiśniewska, `https://graves.example/Wi%C5%9Bniewska` was accepted in "Section, row and grave", which the editor's form fills from what the family typed. So was `W I Ś N I E ? S K A` in the directions.
8. **The editors' list shows the cemetery that the family typed,** even once volunteers have been sent to another. So it doesn't show which inquiries share a note.
