# Reviews

## 2027-01-08, at e6d58be

I read the rules and the page's code, put about 85 odd descriptions and sheets through the reader, and followed each finding through the page in Chromium. Each case below starts from the sample, with offers from Sunbeds at Hotel Miramar.

I found nothing wrong with swapping two suppliers' names, names with quotes or a formula, keys typed in dialogs and menus, double clicks, a second tab, replacing the desk and undoing that, damaged saved work, or full storage, which the page reports. With 20,000 offers and 2,500 rooms, no step took two seconds.

### Bugs, worst first

**1. A room for one adult is sold as a double, if its party is a heading.** Add this sheet, and press Equal.

    Code,Description
    A1,"Single use:
    - Deluxe double
    - Sea view
    - Breakfast"

- Right: it can't be mapped to Deluxe Sea View, which is for two adults. The supplier has said that it's for one, and SPEC.md rules out a room that promises what the offer lacks. On one line, `Single use: DBL DLX SV BB` is rightly Different.
- Seen: SINGLE USE is "Left unanswered", and the file says Equal, Deluxe Sea View. No lesson is needed, and nothing is flagged. The same goes for a cell with `Max 1 adult:` above `Deluxe double, sea view, breakfast`, and for the pasted cells `A1`, `Single use:` and `DBL DLX SV BB`. It also goes for `DBL DLX SV BB, single use: -20%`, once `20%` is taught to promise nothing.
- This follows README.md's rule for empty answers, and the owner has accepted `1 adult, 1 child: -`. But that is a field left blank, and these are parties that the supplier did state.

**2. One lesson cancels another that overlaps it, and a side sea view is sold as a sea view.** Teach `LAT SV` as Side sea view, and add `DBL DLX BALC LAT SV BB`, which is read rightly. Add `DBL STD BALC LAT RO`, and teach its `BALC LAT` as Balcony. Go back to the first offer.

- Right: it's a side sea view, or in doubt. README.md said, as proved, that a lesson comes first wherever its words hold together. With the standard `SIDE SV` and a lesson for `BALC SIDE`, the same words are a run in doubt.
- Seen: it's read as BALC LAT and then the standard SV, Sea view. Better is accepted, and the file says Better, Deluxe Sea View.

**3. A note for one supplier turns up in another's message.** Add `DBL DLX SV`, type the note `Is our 80 EUR rate still on?`, and press Unclear. Undo twice, which takes the offer away. Add `DBL DLX SV` from Bedbridge, and press Unclear.

- Right: Bedbridge's offer has no note, since none was typed for it.
- Seen: its Note field already has the note, and the message that begins "Hello Bedbridge," asks that question.

**4. A NO is quoted with the wrong words, in a run that can't be taught.** Add `Deluxe double, balcony: no, sea view and breakfast`.

- Right: by README.md's "Whose NO it is", the NO stays with the balcony. README.md also says that the dialog takes a lesson for any run in doubt.
- Seen: BALCONY is read as a balcony, and the supplier is asked about “NO SEA VIEW AND BREAKFAST”, which they never said. The dialog refuses that run: "The punctuation parts these words here". Nothing is mis-sold, and teaching `BALCONY NO` gets round it.

### For the owner to decide

Each of these offers can be sold as Deluxe Sea View: a deluxe double for two, with a sea view and breakfast. "Taught away" means taught to promise nothing.

Gaps that README.md names, and that Limits doesn't list as your choice:

- **A first cell with a digit is a code.** The pasted cells `1AD` and `DBL DLX SV BB` are sold to a couple, with no question.
- **A price can be taught away, as README.md suggests.** `Deluxe double, sea view, breakfast +€15` then includes breakfast.
- **A caveat with one unlisted word can be taught away by itself.** `sea view on request basis` and `sea view: N/A` then have a sea view. The dialog refuses ON REQUEST, but takes ON REQUEST BASIS.
- **A caveat doesn't reach forward.** `on request: balcony and sea view` has a sea view once `ON REQUEST BALCONY` is taught away.
- **Only a colon makes an empty answer, and a slash isn't one.** The cells `Sea view`, `-`, `Balcony`, `-` have both, and `sea view: / balcony: /` has the view.

Gaps that it didn't name:

- **With no header, a spreadsheet's cell of several lines becomes several offers.** Paste `A1`, a tab, and a quoted cell with `Deluxe double, sea view, breakfast` above `Single use`. Once `"DELUXE` is taught, A1 is sold to a couple, and `Single use"` waits as an offer of its own.
- **A word counts for the room, whatever it describes.** `Double room, sea view, deluxe breakfast` is a deluxe room.

Limits that you've chosen, which I saw do as README.md says: `SIN BALCON/SV`, `NO BALCONY WITH SEA VIEW`, `SV AND BUFFET DINNER NOT INCLUDED`, `Sea view and balcony: -`, `1 adult, 1 child: -`, DUS taught as only a double bed, and `1` and `ADULT` taught away one at a time, which isn't flagged.

Two smaller things sell nothing wrongly. If two files are dropped on Add offers, the second is ignored without a word. A supplier can be renamed to a zero-width space, which looks blank.
