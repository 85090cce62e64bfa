# Reviews

## 2027-01-08, at e6d58be

I read the rules and the page's code, put about 85 odd descriptions and sheets through the reader, and followed each finding through the page in Chromium. Each case below starts from the sample, with offers from Sunbeds at Hotel Miramar.

I found nothing wrong with swapping two suppliers' names, names with quotes or a formula, keys typed in dialogs and menus, double clicks, a second tab, replacing the desk and undoing that, damaged saved work, or full storage, which the page reports. With 20,000 offers and 2,500 rooms, no step took two seconds.

### Bugs, worst first

**1. A room for one adult is sold as a double, if its party is a heading.** Add this sheet, and press Equal.

    Code,Description
    A1,"Single use:
    - Deluxe double
    - Sea view
    - Breakfast"

- Right: it can't be mapped to Deluxe Sea View, which is for two adults. The supplier has said that it's for one, and SPEC.md rules out a room that promises what the offer lacks. On one line, `Single use: DBL DLX SV BB` is rightly Different.
- Seen: SINGLE USE is "Left unanswered", and the file says Equal, Deluxe Sea View. No lesson is needed, and nothing is flagged. The same goes for a cell with `Max 1 adult:` above `Deluxe double, sea view, breakfast`, and for the pasted cells `A1`, `Single use:` and `DBL DLX SV BB`. It also goes for `DBL DLX SV BB, single use: -20%`, once `20%` is taught to promise nothing.
- This follows README.md's rule for empty answers, and the owner has accepted `1 adult, 1 child: -`. But that is a field left blank, and these are parties that the supplier did state.

**2. One lesson cancels another that overlaps it, and a side sea view is sold as a sea view.** Teach `LAT SV` as Side sea view, and add `DBL DLX BALC LAT SV BB`, which is read rightly. Add `DBL STD BALC LAT RO`, and teach its `BALC LAT` as Balcony. Go back to the first offer.

- Right: it's a side sea view, or in doubt. README.md said, as proved, that a lesson comes first wherever its words hold together. With the standard `SIDE SV` and a lesson for `BALC SIDE`, the same words are a run in doubt.
- Seen: it's read as BALC LAT and then the standard SV, Sea view. Better is accepted, and the file says Better, Deluxe Sea View.

**3. A note for one supplier turns up in another's message.** Add `DBL DLX SV`, type the note `Is our 80 EUR rate still on?`, and press Unclear. Undo twice, which takes the offer away. Add `DBL DLX SV` from Bedbridge, and press Unclear.

- Right: Bedbridge's offer has no note, since none was typed for it.
- Seen: its Note field already has the note, and the message that begins "Hello Bedbridge," asks that question.

**4. A NO is quoted with the wrong words, in a run that can't be taught.** Add `Deluxe double, balcony: no, sea view and breakfast`.

- Right: by README.md's "Whose NO it is", the NO stays with the balcony. README.md also says that the dialog takes a lesson for any run in doubt.
- Seen: BALCONY is read as a balcony, and the supplier is asked about “NO SEA VIEW AND BREAKFAST”, which they never said. The dialog refuses that run: "The punctuation parts these words here". Nothing is mis-sold, and teaching `BALCONY NO` gets round it.

### For the owner to decide

Each of these offers can be sold as Deluxe Sea View: a deluxe double for two, with a sea view and breakfast. "Taught away" means taught to promise nothing.

Gaps that README.md names, and that Limits doesn't list as your choice:

- **A first cell with a digit is a code.** The pasted cells `1AD` and `DBL DLX SV BB` are sold to a couple, with no question.
- **A price can be taught away, as README.md suggests.** `Deluxe double, sea view, breakfast +€15` then includes breakfast.
- **A caveat with one unlisted word can be taught away by itself.** `sea view on request basis` and `sea view: N/A` then have a sea view. The dialog refuses ON REQUEST, but takes ON REQUEST BASIS.
- **A caveat doesn't reach forward.** `on request: balcony and sea view` has a sea view once `ON REQUEST BALCONY` is taught away.
- **Only a colon makes an empty answer, and a slash isn't one.** The cells `Sea view`, `-`, `Balcony`, `-` have both, and `sea view: / balcony: /` has the view.

Gaps that it didn't name:

- **With no header, a spreadsheet's cell of several lines becomes several offers.** Paste `A1`, a tab, and a quoted cell with `Deluxe double, sea view, breakfast` above `Single use`. Once `"DELUXE` is taught, A1 is sold to a couple, and `Single use"` waits as an offer of its own.
- **A word counts for the room, whatever it describes.** `Double room, sea view, deluxe breakfast` is a deluxe room.

Limits that you've chosen, which I saw do as README.md says: `SIN BALCON/SV`, `NO BALCONY WITH SEA VIEW`, `SV AND BUFFET DINNER NOT INCLUDED`, `Sea view and balcony: -`, `1 adult, 1 child: -`, DUS taught as only a double bed, and `1` and `ADULT` taught away one at a time, which isn't flagged.

Two smaller things sell nothing wrongly. If two files are dropped on Add offers, the second is ignored without a word. A supplier can be renamed to a zero-width space, which looks blank.

## 2027-01-08, a second review, at 23d3db0

I looked where the review above didn't: a lesson that meets its words again with other punctuation, a caveat that heads the next sentence or line, sheets as people keep them, the table's own file added back, and Questions from asking to answering. I saw each case in the released page, in Chromium. Each starts from the sample, with offers from Sunbeds at Hotel Miramar unless it says otherwise.

I found nothing wrong with renaming, changing or removing a mapped room, a file with a byte-order mark, a name that begins like a known one, Enter held on a button, the mapping table's search, a download of 414 rows, a description of 3,000 words, or dark mode. With 5,000 offers and 1,500 lessons for one supplier, the slowest step was a lesson's preview, at under four seconds.

### Bugs, worst first

**1. `Sea view: no` is sold as a sea view, by a right lesson for another offer.** Add `Deluxe double, breakfast, sea view: no balcony`. Teach its run in doubt, SEA VIEW NO BALCONY, as Sea view and No balcony. Then add `Deluxe double, breakfast, sea view: no, balcony`, and press Equal.

- Right: it can't be mapped to Deluxe Sea View, since the supplier says that there's no sea view. README.md says that `SEA VIEW: NO, BALCONY` isn't read as `NO BALCONY`. Without the lesson, it's rightly held back.
- Seen: it's read as Sea view and No balcony, with no doubt, and the file says Equal, Deluxe Sea View. It looks Equal too when `Sea view: no` and `Balcony` are separate cells. Likewise, teach `PETS NO` to promise nothing, and then the run `PETS NO SV` as Sea view, as README.md directs. `DBL DLX BB PETS, NO SV` is then sold as Deluxe Sea View.

**2. A sea view that's "on request" or "not included" is sold, if those words begin a sentence or a line.** Add `DBL DLX BB balcony on request`, and teach `BALCONY ON REQUEST` to promise nothing. Then add `Deluxe double, breakfast, balcony. On request: sea view`, and press Equal.

- Right: it can't be mapped, since the view is only on request. By "Whose NO it is", a full stop and a colon are equally near, and words are tangled where the marks don't show whose the caveat is. With a comma for the full stop, it's rightly held back.
- Seen: it's read as BALCONY ON REQUEST and then Sea view, and the file says Equal, Deluxe Sea View. The same happens when `On request: sea view` is the second line of a quoted cell.
- It needs no lesson with NOT INCLUDED. Add the sheet below, and press Better. It's read as Room only with a sea view, the opposite of both lines, and the file says Better, Classic Double, with the upgrade "sea view".

      Code,Description
      A1,"Standard double, non-refundable
      Included: breakfast
      Not included: sea view"

**3. Rows between two ditto marks are lost without a word, and an outdated mapping stays on sale.** Paste this from Bedbridge, with a tab for each ⇥, and agree to leave out Price.

    Code⇥Description⇥Price
    A1⇥DBL DLX SV BB⇥120
    A2⇥DBL DLX SV HB⇥"
    BR-102⇥DBL DLX GV BB⇥90
    A4⇥DBL STD RO⇥"

- Right: all four rows are taken, so that BR-102, now a garden view, goes back to the queue. Or else the agent is told. README.md says that nothing in a sheet is left out without that, and the question names only the Price column.
- Seen: "Added 2 offers." A4 isn't on the desk, and the file still sells BR-102 as Deluxe Sea View.

**4. Adding the page's own file back wipes a verdict, its note and its answers.** Add A1 as `- Deluxe double - sea view`, record the answer Breakfast, and mark it Equal with the note `by phone`. Download the mapping table, add its text unchanged as offers, and agree to leave out the other columns.

- Right: A1 is skipped, as the other 14 are, since its supplier has changed nothing.
- Seen: "1 had new wording". The file's apostrophe is now part of the description, as an unread word, and the verdict, note and answer are gone unless the agent presses Undo. A code such as `-A3` comes back as a second offer, `'-A3`.

**5. An offer whose questions are all answered doesn't return to the queue, and its supplier is asked again.** Add `DBL DLX GV`, and mark it Unclear beside Deluxe Sea View. Under Questions, record Room only for its one question.

- Right: it returns to the queue. README.md says "As you record their answers, the offers return to the queue", and the screen says so too.
- Seen: it stays Unclear, with a new question: "Can you confirm all of these: deluxe, double bed, sea view, breakfast?" The supplier has just ruled out breakfast. Nothing is mis-sold.

### For the owner to decide

Each of the first four can be sold as Deluxe Sea View.

- **An answer about beds turns a single room into a room for two.** For `Deluxe single room, queen bed, sea view, breakfast`, the supplier is asked which beds are guaranteed. The true answer, Queen bed, takes the place of "single" too, and the file says Better. This is where two of README.md's rules meet: an answer replaces its aspect, and an offer that says nothing of guests passes.
- **A remark in the header row is dropped unasked.** Under `Code,Description,All rooms single use`, the line `A1,DBL DLX SV BB,` is added with no question, and sold to a couple.
- **A blank Hotel cell takes the dialog's hotel, and not the one above it.** In a sheet that names each hotel only on its first row, the page asks "Say which hotel these offers are for". Once Hotel Miramar is typed, a row under Hotel Playa is filed there, and sold as Miramar's room.
- **A code's capitals count, though a name's don't.** If Bedbridge sends `br-102` as `DBL DLX GV BB`, it's a new offer, and BR-102 stays sold as a sea view.
- **The reply to "Can you confirm all of these" can't be recorded.** Mark `DBL DLX SV BB` Unclear. If the supplier replies that it's a garden view, no row has "Record the answer". The agent can only mark it Different, or change what SV means for all that supplier's offers.
- **Clear the verdict deletes its note too,** and doesn't say so. I saw this with a note that was saved before a reload.
