# Reviews

## 2027-01-08, of 593379a

I tried about 60 handwritten screens and odd files, and 290,000 drawn screens with random fixes, acceptances and reopenings, each then fixed, saved and loaded again. In Chromium I tried the exports, *Edit layouts*, Undo after removing or replacing a screen, two tabs, full storage and keys in dialogs. Three screens of about 3,000 boxes each took 12 to 19 s to load, fix and export. Nothing panicked, *Fix all* never left anything open, and I saw no claim broken.

Each bug below was seen in Chromium. In a layout, a slash starts a new line, and each `>` is one level of indent.

### Bugs, worst first

**1. A fix sends text back onto the text that pushed it.**

- Original: `S 360x100 / > Name 16,8 200x24 "Tea" / > Price 224,8 80x24 "5"`
- Arabic: `S 360x100 / > Name 64,8 280x24 "شاي" / > Price -24,8 80x24 "5"`
- Steps: accept "Name is too wide", and press *Fix all*.
- Right: Price isn't moved onto Name. README.md says that a part that has made room for text that's out of room "isn't blamed until that text is narrowed, so no fix sends it back onto the text". It also says that text that sticks out differs, but even so no fix should bury it.
- Seen: "Price is out of place in S. Move 80 px right." Price ends at x 56, with 72 of its 80 px on Name, and the page says "All settled". The CSV and the saved layout have that move. Price's own *Fix* does the same. Without its `"5"`, Price isn't blamed.

**2. The saved Arabic layout loses its `keep` marks.**

- Original: `S 360x100 / > Phone 16,8 200x44 field / >> Code 12,10 48x24 "+971" / >> Number 68,10 120x24 "4 555 0100" / > Play 16,60 24x24 icon right`
- Arabic: the same, but with `Phone 144,8 200x44 field keep` and `Play 320,60 24x24 icon right keep`. That's "A true mirror".
- Steps: save the layout with no fixes. Add a screen with the same original and the saved file.
- Right: a true mirror again. A mark in either edition counts, and README.md doesn't list marks among what saving changes.
- Seen: the file has no `keep`, and nothing warns of that. The new screen has an Order and a Direction difference. *Fix all* reverses the phone number and turns Play to the left.

**3. The correction list gives reasons that never happened.**

- Original: `S 360x100 / > A 16,16 100x20 "a" / > B 116,16 120x20 "b" / > C 244,16 100x20`
- Arabic: `S 360x100 / > A 229,16 130x20 "a" / > B 94,16 150x20 "b" / > C 16,16 100x20`
- Steps: accept "A is too wide" with a note, press *Fix all*, and download the CSV.
- Right: no row says that S was resized, since it's 360x100 throughout, or that C was moved by hand. README.md has "has to follow the other corrections" for a part like C.
- Seen: A's row is Fixed, with "Put right by resizing S" and no note. Its card says Fixed and "Resize from 130 × 20 to 100 × 20", though A is unchanged. C's row is "By hand, Adjusted during the review, Move 15 px left", and says so even before *Fix all*.
- It also happens with nothing accepted. Take `S 360x100 / > A 16,8 80x20 "a" / > B 112,8 100x20 "b" / > C 244,8 80x20 "c"` and `S 360x100 / > A 264,8 80x20 "a" / > B 112,8 120x20 "b" / > C 6,8 110x20 "c"`, and fix B. C's row is then "Put right by resizing S", and C's *Reopen* does nothing.

**4. A fix pushes text out of the top of its card.**

- Original: `S 360x200 / > Title 16,0 328x40 "Hi" / > Card 0,40 360x60 card / >> Caption 16,32 100x24 "Terms"`
- Arabic: the same, but with `Caption 244,0 100x72 "الشروط"`, which hangs 12 px below Card.
- Right: Card is too short. README.md says that if growth leaves contents further out below a container than they were, it has to hug. 72 px of text can't fit in 60.
- Seen: the only difference is "Caption is out of place in Card. Move 16 px up." After *Fix all* it's at y -16, out of Card and on Title, and the page says "All settled". Loaded at y -16, it's "A true mirror".

**5. Changing only the original in *Edit layouts* makes a right translation extra.**

- Original: `S 360x100 / > Offers 16,8 80x24 "Offers"`
- Arabic: `S 360x100 / > العروض 264,8 80x24 "العروض"`
- Steps: in *Edit layouts*, change the original's line to `Deals 16,8 80x24 "Deals"`. Leave the Arabic alone, and press *Compare*.
- Right: a true mirror, by rule 3 of pairing. *Add a screen* says so for the same two files.
- Seen: "Deals is missing" and "Offers is only in the Arabic S", though the Arabic file had no Offers. The editor shows the Arabic text under that label, and so does the saved layout. *Fix all* removes the translation, and saves `Deals 264,8 80x24 "Deals"`.

### For the owner to decide

These follow README.md's rules or the gaps that it names, but could hurt a user.

- **A row that nobody flipped is only called too wide.** Take `S 360x100 / > Name 16,8 120x24 "Name" / > Value 144,8 160x24 "Value"` and `S 360x100 / > Name 16,8 150x24 "الاسم" / > Value 174,8 190x24 "قيمة"`. There are two differences of size, "by 4 px". Accept both, and it's "All settled". Neither they nor the CSV mention order.
- **An acceptance can pass to another row.** Accept the Play arrow in a list's first Row. Then load layouts with a new Row above it, whose arrow is wrong too. The new arrow is accepted, and Play's is open.
- **Namesake arrows with signs are paired crosswise.** Two boxes labeled Arrow show "←" and "→", and the Arabic rightly moves and turns both, signs included. That gives three differences. After *Fix all* the saved layout has `right "←"` and `left "→"`.
- **A fix doesn't turn a sign in text,** so "المزيد →" is settled while its sign still points right.
- **An arrow is unchecked if only one edition gives its direction,** and the page says "A true mirror" with no hint of that.
- **A missing container's row doesn't mention the arrows in it,** so someone who works from the list isn't told to turn them.
- **Text may cover anything that it overlapped by 2 px.** A Name that grows over all but 2 px of its Price passes. So does a label that grows 70 px off the sibling that's its button, and text that runs 30 px below the screen.
- **Some right designs are blamed.** In a strip of tabs that scrolls, a longer first tab is "too wide". A title and subtitle that grow and stay centered in their row have "too little top padding". If a field gives up width to its longer label, the label is an Overlap, and is moved "to keep the original's gaps", which it already has.
- **A file whose lines end in a lone carriage return is read as one box,** so two copies of an unflipped screen are "A true mirror". The only sign is the dialog's count of boxes.

## 2027-01-08, second review, of f1cc421

I looked where the review above didn't: what the canvases draw, dragging while zoomed, questions left open in one of two tabs, storage that's cut short, odd spaces and JSON, and whether the advice is true. On 20,000 drawn screens I mixed marks, moves and ignored slips with the decisions, fixed one difference at a time, reopened everything, reversed the listing, and loaded the layouts again. Nothing panicked, fixes never went round in a circle, and I saw no claim broken. In the release build, with 3,000 boxes and 5,998 differences, *Compare* took up to 11 s, and no other step over 4 s.

The code hasn't changed, so the five bugs above are still open. These seven are new, and each was seen in Chromium. Layouts are written as above.

### Bugs, worst first

**6. An acceptance and its note are lost, though the difference hasn't changed.**

- Original: `S 360x100 / > Name 16,8 100x24 "Tea" / > Price 124,8 200x24 "5"`
- Arabic: `S 360x100 / > Name 184,8 160x24 "شاي" / > Price -34,8 210x24 "٥"`
- Steps: accept "Price is too wide" with a note, and press *Fix all*. In *Edit layouts*, only rename the original's screen to Menu, and press *Compare*.
- Right: Price is still accepted, with its note, since it's just the difference that was accepted. The dialog says "Differences that you accepted stay accepted", and without the *Fix all* it does.
- Seen: Price is open, and the CSV has no note and says to resize and move it. Accepting it again gives an empty note.

**7. "Remove Wallet?" removes another screen.**

- Steps: open the samples in two tabs. In the first, press *Remove this screen*, and leave the question open. In the second, remove Wallet. Then press *Remove* in the first, which still asks "Remove Wallet?".
- Right: Sign in and Music player are left, since nobody asked to remove either.
- Seen: Sign in is removed from both tabs, with no message. Only the first tab's Undo has it, and that's disabled once the second tab makes any change.

**8. Reopening a card moves its button onto its title.**

- Original: `S 360x300 / > Card 16,16 328x100 card / >> Title 16,16 200x24 "Terms" / >> Go 16,48 96x36 button "Go"`
- Arabic: the same, but with `Title 112,16 200x48 "الشروط"` and `Go 16,72 96x36 button "هيا"`. Go has made room for Title, but is on the wrong side.
- Steps: press *Fix all*, and then *Reopen* on "Card is too short".
- Right: Go stays at 216,72, and stays fixed. It was at y 72 as loaded, and with Card at either height. README.md says that the contents of a reopened container "keep the fixes and moves that they were given".
- Seen: Go jumps to y 48, 16 px into Title, and the saved layout has it there. Its fixed difference is gone from the page, which has a new open one: "Title needs more room in Card. Move Go 24 px down". The CSV says instead that Go is open for being on the wrong side.

**9. A card that's too tall is called too short.**

- Original: `S 360x300 / > Card 16,16 328x56 card / >> Terms 16,16 296x24 "Terms"`
- Arabic: `S 360x300 / > Card 16,16 328x140 card / >> Terms 16,16 296x72 "الشروط"`
- Right: Card is a different size, or too tall. Its contents end 52 px above its bottom.
- Seen: "Card is too short for its contents, by 32 px. Resize from 328 × 140 to 328 × 104", on the page and in the CSV. It says "too short … by 32 px" at heights of 40, 70, 90, 100 and 112 too, though the text fits from 88.

**10. An outline that's indented with some no-break spaces is read flat, with no warning.** Text that's copied from mail or a web page can have those.

- Original: `S 360x100 / > Card 200,8 144x60 / >> Icon 8,8 24x24`, where each `>` is a space and then U+00A0.
- Arabic: `S 360x100 / > Card 16,8 144x60 / >> Icon 112,8 24x24`, indented the same way.
- Right: a true mirror, or else an error that names the line.
- Seen: Icon is read as Card's sibling, with the spaces in its label. "Icon is out of place in S. Move 216 px right." *Fix all* saves it at x 328, on a line that still looks as if it's inside the 144 px Card.

**11. A background that only the Arabic has hides the whole Arabic canvas.**

- Original: `S 360x200 / > Title 16,8 120x24 "Offers" / > Go 16,100 100x40 button "Go"`
- Arabic: `S 360x200 / > Backdrop 0,0 360x200 card / > Title 224,8 120x24 "العروض" / > Go 16,100 100x40 button "هيا"`
- Right: Backdrop is behind Title and Go, since it's listed first. The canvases draw the original's boxes in listed order.
- Seen: it's drawn over them, so the canvas shows only two red outlines. The saved layout lists it last too.

**12. Parts that are past the edge of a screen that scrolls can't be seen on either canvas.**

- Both layouts: `S 360x640 / > List 0,0 360x2000 / >> B 16,900 100x40 "B"`, in a window of 1280 by 800.
- Right: B can be brought into view. SPEC.md has each difference accepted or fixed on the canvases.
- Seen: the list has B's difference, but B and its flag are below the canvas's frame. Selecting it and scrolling don't reach it, *Zoom out* is disabled, and panning stops short of it. The far tabs of a strip that scrolls sideways are out of view too.

### For the owner to decide

- **Buttons that nobody flipped can be "A true mirror".** Take `S 360x100 / > Cancel 16,8 80x24 "Cancel" / > Delete 264,8 80x24 "Delete"` and `S 360x100 / > حذف 264,8 80x24 "حذف" / > إلغاء 16,8 80x24 "إلغاء"`. Rule 3 pairs them by listed order, so the saved layout has the word for Delete on Cancel. Likewise, if the middle one of three such texts is missing, the last is reported missing, and its translation is moved into the gap.
- **A mark can be dropped without the question.** Mark Phone inside Form on the page, and load an original that says `form`. That still pairs, but the mark is gone, and the advice is to reverse the number.
- **An accepted extra part stays accepted however it changes.** A 16 px Badge that comes back covering the whole screen is "All settled".
- **An accepted difference can be open when the corrected design comes back,** though its part is unchanged, if the list was exported without pressing *Fix all* and a neighbor's correction changes its slip.
- **Wrapping Arabic parts in a new group makes them missing,** and the group extra. *Fix all* then replaces their translations with the original's words.
- **Text with no Arabic words shows its English ones on the Arabic canvas,** and is "A true mirror", so a blank label can't be noticed.
- **Saved work that can't be read is replaced by the samples, with no message.** The old text is kept in storage as `screens.unread`, which the page never mentions.
- **Ignoring slips can add a difference.** Where a card's text hangs out by 1 px, ignoring 2 px can take away its need to hug, and the screen that grew with it is then blamed.
- **Parts of a marked group can change places unreported** if the group is text that has grown, as README.md says. The page then says "A true mirror".
