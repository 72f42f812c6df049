# Notes

## Rules that always hold
The points under a numbered rule say how the desk goes about it today.

### Who may see and do what
| Person | May | May not |
|-|-|-|
| A visitor | Join, and sign in | See any inquiry |
| A family historian (anyone who joins) | Ask about a grave, follow or withdraw their own inquiries, and read their answers | See anyone else's inquiry, or learn who read the stone |
| A volunteer | Also see the graves that need a visit, and save one reading on each visit | See what another family wrote or was told |
| An editor | See every inquiry and reading, send volunteers, answer, write a cemetery's note, and appoint volunteers | Read a stone, or change a reading |
| An admin | Do what an editor does, and appoint editors and admins | The same |

### Reading blind
1. A volunteer never sees the spellings or years that someone else gave, nor how many there are, nor
   their message or answer.
2. Directions for volunteers never have any of the spellings as a word, or any year in the range as
   a number. Nor do they quote a reading: a stretch of text that has a ?, would be a spelling or a
   year with its gaps filled, and shows more than half of it, whatever stands next to it. The same
   goes for a cemetery's note, for every inquiry that's with volunteers there.
   - The check ignores case, accent marks and the usual Polish endings, so "Nowaków" is refused for
     Nowak, "Kozłów" for Kozioł and "Kowalski" for Kowalskich. An ordinary word that looks like a
     form of the name is refused too, as "lewo" is for Lew.
   - A word with a ? is also refused if it shows most of either half of a double name, or is the
     start of a spelling or a year and shows most of it.
   - A refusal quotes one thing, from the first of the cemetery, the plot, the directions and the
     note that has any.
   - There's no override. If the cemetery has the family's name, or the grave's number is the
     hoped-for year, the editor describes the place in other words. If the note came first,
     volunteers can't be sent until it's reworded, which the editor can do on that screen.
3. A volunteer sees the readings from a visit only after saving their own, on that visit or a later
   one. An inquiry's visits are numbered in order, and once a visit has a reading, its directions
   never change.
   - Until then they can be corrected. After that, new directions start a new visit.
   - While a volunteer is wanted for another visit, the earlier readings are hidden from them.
4. Nobody who could have seen the hoped-for name reads that stone: not the family, not an editor,
   and not someone who has been an editor since the inquiry came in.
5. A reading is saved in its reader's own name, while its visit is open, and is never changed or
   removed.

### Combining readings
6. Only readings of equal length are lined up.
7. A character is settled only when someone could read it, and everyone who could read it agrees.
   A majority settles nothing.
8. A letter with an accent mark is never taken for the plain one: Ł isn't L, and Ż, Ź and Z are
   three letters.
9. Every reading since the latest change of grave counts, and none from before it does, toward the
   combined reading, its count, the fit or the answers allowed, on any screen. An editor can't pick
   out one reading or one past visit. Once a visit has a reading, whether it was to the same stone
   or a different grave never changes.
   - The editor makes that choice for each visit after the first, and can correct it like the
     directions. Volunteers aren't shown it.
   - The form starts at the same stone, or for a correction at what was saved. A changed cemetery or
     plot clears that, so the editor has to choose. It also clears a click on "The same stone",
     whichever editor changed it, but not one on "A different grave".
   - The editor is warned if the readings that count come from visits whose cemetery or plot differs.
   - A different grave sets aside all the earlier readings, and a volunteer's first reading of it
     isn't a second look. Going back to an earlier grave is another change of grave, and doesn't
     bring its readings back.
   - Only editors see readings that were set aside, each by itself. With its answer, the family is
     told how many there are. A volunteer who has none that count when the inquiry closes is told why.

### Answering
10. What a family asked is saved in their own name, and never changes. Nobody can add a spelling or
    widen the range afterward, so a family that has made a mistake withdraws it and asks again.
11. Only an editor sends volunteers or answers, and only the family withdraws.
12. An inquiry that has been answered or withdrawn stays as it is, and an answer never changes.
13. A family is told "Confirmed" only if the readings that count settle one whole spelling and one
    whole year that they gave, and it names just those. Characters are never pieced together from
    two spellings or two years.
14. A family is told "Not a match" only if the readings that count rule out every spelling, or every
    year.
15. Giving another spelling or a wider range never makes a fit worse.

### A cemetery's note
16. Only an editor can write, change or clear a cemetery's note.
17. A grave never shows another cemetery's note. An inquiry's cemetery is the one that the editor
    named for its latest visit, whatever the family typed.
18. Saving a note starts no visit, and changes no reading, fit or answer.

### Open forms
19. If what a reading, directions or an answer rest on changes while the form is open, the first save
    is stopped, with the reason and the typing kept. That holds whether or not the person signed in
    again, or saved something else, meanwhile. A change to a cemetery's note never stops one of them.
    - A reading rests on its visit and that visit's directions. Correcting only the choice of stone
      doesn't stop it.
    - If a volunteer comes back to the page after the directions have changed, what they'd typed is
      quoted, and isn't put back in the form.
    - A change that has been undone only stops a save if the page showed it.
    - An editor's note is stopped too if another editor has changed it, and what was typed is kept.

### Alphabets
20. A new reading's surname, or a family's spelling, never has both Latin and Cyrillic letters in one
    word. Only a space or a hyphen ends a word.

### Phones
21. No screen is wider than a phone, whatever anyone has typed. On a phone that's held upright, only
    a table of readings scrolls sideways. The editors' list scrolls too on one that's held sideways,
    at 844 pixels.

## Other rules that people will notice

### Asking
- A family gives either the year of birth or the year of death, which can't be in the future.
  Volunteers read both, and aren't told which one matters.
- The year is exact, or give or take 1 to 5 years, with both ends included. The form starts at
  exact. A range stops at the year 1000, since a year has four digits. It may reach into the future,
  as 2026 give or take 5 does.
- A family may give up to nine other spellings, each under the rules for a surname. Blanks, and
  repeats that come to the same characters, are dropped before counting. The first of each is kept.
- Other spellings are typed one on each line, or with commas or semicolons between them.
- The form suggests Polish forms of the surname, and not of its other spellings. None starts ticked,
  a ticked one counts among the nine, and one that's no longer suggested isn't sent.
- A name in -ski, -cki or -dzki, or -ska, -cka or -dzka, gets the other sex's form and the family's
  two, in -cy and -kich. One that ends in a plain consonant from B to Z, other than Y, gets -owa,
  -ówna, -owie and -ów, and a final -ek first loses its E. Other names get none, and a form of over
  40 characters is left out.
- An inquiry that has been withdrawn still counts toward an account's 50 in 24 hours.
- A new inquiry is refused for the first of these that applies: another spelling that isn't a surname
  or is a tenth, the limit of 50, a surname with no letter, mixed alphabets, a year in the future.

### People
- A volunteer may ask about their own family. On that inquiry they are the family: they see what
  they typed, and they can't read its stone.
- Someone who is invited as an editor counts as one from then on, even if they never sign in with
  that role.
- An editor may answer their own inquiry.

### Visits
- Volunteers don't see an inquiry until an editor has written directions for it.
- A visit stays open to every volunteer until the editor answers or asks for another. They can see
  how many readings it has.
- A volunteer may leave a line blank. If all three are blank, they have to say why in a remark.
- A second look doesn't replace the first. Both count, so a slip stays marked as a disagreement.
- Two inquiries about one grave stay separate, each with its own readings. A volunteer who has seen
  one's readings, or asked it, can read for the other, and that isn't marked as a second look.

### Cemeteries
- Two names are the same cemetery if they differ only in case, or in extra spaces at either end or
  between words. Any other difference makes another cemetery, so "Stary Cmentarz, Tarnow" and "Stary
  Cmentarz Tarnów" don't get the note for "Stary Cmentarz, Tarnów". An ó is the same letter whether
  it was typed as one character or with a separate accent.
- A note has up to 500 characters of plain text. Its line breaks are kept, and each counts as a
  character.
- An editor sees and edits the note on any inquiry that has had volunteers sent, open or closed.
  Volunteers see it headed "About this cemetery".
- A note stays with its cemetery when an inquiry moves to another, or the name is corrected.

### Text
- A note, directions, a remark or a message is blank if it has only spaces and characters that can't
  be seen, such as a zero-width space.
- A surname has up to 40 characters, in any alphabet, and a hyphen or a space counts as one. Case
  doesn't matter. A mark that doesn't join its letter to make one character is refused, as in pointed
  Hebrew, Yiddish or Devanagari. A year has four digits.
- Spaces next to a hyphen aren't characters, in a reading or a hoped-for name. A space alone isn't a
  hyphen. A dash is a hyphen, and a curly or a Ukrainian apostrophe (U+02BC) is a plain one. U+02BB
  and U+02B9 are letters.

### The fit
- The surname and each year are lined up separately.
- If readers counted different lengths, a line matches, or is ruled out, only if that's so at every
  length. A length at which nothing was legible doesn't count.
- Each spelling, and each year in the range, is compared by itself. A line matches if one of them
  matches, doesn't fit if none of them fits, and otherwise could fit.
- The editor, and the family once answered, see each spelling's own fit and near miss, and which
  years match or could fit. Both see all the spellings and the range under what was asked.
- A name that differs only by accent marks, by -ski and -ska, or by both, doesn't fit, but the near
  miss is pointed out.
- Only if no spelling fits, each suggested form that would match or could fit is pointed out as a
  near miss. A near miss never changes the fit.

### Answers
- A full match is answered "Confirmed", or "Possible" if the editor doubts it. One clear reading is
  enough for a match. If nothing of the surname or the year was legible, the only answer is
  "Couldn't be read". Otherwise it's "Possible" or "Couldn't be read", or "Not a match" if the
  reading doesn't fit.
- The editor sees which spelling and year "Confirmed" names before sending it.
- A family is mailed a link when they're answered, and only then sees the combined reading.
- The fit that's shown under an answer follows today's rules, even if an earlier release sent the
  answer under others.
- Volunteers are told that an inquiry has closed, but not how, since that would reveal the name.
