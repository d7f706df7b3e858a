# Reviews

## 2027-01-09, at 5d89719

Two bugs, both seen in the built page in Chromium. "Tea Lawn" is the plan in TICKET.md.

### Bugs, worst first

**1. A double click on "Remove sign" also destroys sign 1.**

- Input: in a window 1366 by 768, have Tea Lawn as the workshop's plan. Add a sign on the top right plot, and another on the bottom left. With that last one chosen, double-click "Remove sign".
- Right answer: only the bottom left sign goes. Rule 9 says that removing a sign "removes its paths, and changes nothing else", and the player never chose sign 1.
- What it did: it removed the bottom left sign, and then the top left one, with its original wording, its passed wording and its path. There's no question, message or undo, and they're still gone after a reload.
- Seen with the clicks 100 to 300 ms apart, and at 1920 by 1080 too. A double tap on a phone 390 wide removed just one.

**2. A sign that starts lawful is never offered its original back.**

- Input: have this plan in My parks, with a path between signs 1 and 2. Solve it with COBALT SIGNS MUST OMIT S and NO E ON A RUBY BOARD. Sign 3 is lawful as it stands, so the gates open. Now choose sign 3, press NAVY, and swap it for BLUE.

  | Sign | Original | Passed |
  |-|-|-|
  | 1, top left, red, on the lawn | BLUE SIGNS MUST NEVER USE THE LETTER S | NAVY SIGNS MUST SKIP S |
  | 2, top middle, blue, in the pond | RED SIGNS MUST NOT USE THE LETTER E | NO E ON ANY RUBY BOARD |
  | 3, top right, red, in the flowers | NO Q ON NAVY SIGNS | NO Q ON COBALT SIGNS |

- Right answer: "Back to my lawful wording" offers NO Q ON NAVY SIGNS. README.md says: "A sign's last lawful wording is kept until its park is started over. Whenever the sign has tape on it again, the desk offers that wording back." Rule 5 relies on that too.
- What it did: the gates shut, and the desk offered only Hint and Phrasebook, also after a reload. The original isn't shown anywhere in the park. The player has to remember it, solve the sign afresh, or start over and lose the other signs. A lawful wording that's been typed on the same sign is offered back.
- No sign in the eleven starts lawful, but rule 10 allows it in any park that's built or sent.

### For the owner to decide

README.md names or allows each of these, and each was seen.

- **A friend's link stops leading to a park once it's renamed.** Open Tea Lawn's link, reword a sign, rename it Cake Walk, and open the same link again. It goes to a new Tea Lawn, No. 2, with no progress and no word about No. 1. A player who comes back by the link in a message will think that the progress is lost.
- **"Remove sign" doesn't ask, and can't be undone,** though it loses two wordings. Clearing the plan does ask.
- **Two tabs that save at the same moment can lose a change,** even in different parks, against rule 14. One was lost in 9 of 10 tries at the same instant, 2 of 10 at 5 ms apart, and none at 20 ms. Two parks that were renamed at the same instant became the same, and both stayed listed. One person could hardly do either.
- **A name can be invisible.** A lone zero-width space (U+200B) or Hangul filler (U+3164) is accepted as a name, and a link passes it on.
- **Some phrases with two readings get one.** NO E ON RED SIGNS AND ADJACENT SIGNS takes the second group to be next to the speaker, and never next to the red signs. In RED SIGNS AND BLUE SIGNS IN THE POND, only the blue ones have to be in the pond. Rule 7 doesn't list these.

### Tried, with nothing else found

- Odd wordings: letters off the ends of the alphabet, extreme lengths, singulars, pairs of groups, punctuation and Unicode spaces. The eleven parks' hints were read against their orders.
- Neighbors in all 57 ways to fill the plots, and six signs of 120 words each, with 3,607 obstacles (about 35 ms a keystroke).
- Fifteen odd names, through renaming and a link to another browser, on a phone's screen.
- Storage that's really full, blocked, or holds progress that's cut short. A page that's brought back by Back after another tab has renamed and played its park.
- Double presses where a question's yes appears under the pointer, and Back while a question is open. Neither counted as a yes.
- A renaming during a removal in another tab, three times. The park stayed removed.

## 2027-01-09, second review, at 0935561

Two more bugs, both small, and both seen in the built page in Chromium. The code is as it was at the first review, so that one's bugs still stand.

### Bugs, worst first

**3. A park that storage once refused is added again with no warning, and still isn't saved.**

- Input: have two parks in My parks and Tea Lawn as the workshop's plan, and fill the rest of the site's storage. Press "Add to My parks", and dismiss the message that the park couldn't be saved. Make room by removing the other two parks. Go back to the workshop, press "Add to My parks" again, solve the park, and reload.
- Right answer: the park is saved, since there's room now, or else the page says again that it isn't. README.md says: "If storage is full, an added park says so". Making room and trying again is what the message leads a player to do.
- What it did: the second press went to the park with no message, and its progress was saved. After the reload, My parks said "There are no parks here yet". Adding it a third time did save it.
- Opening the park's link twice in the same tab loses it in the same way.

**4. Undo in one sign's field writes another sign's wording into it.**

- Input: in Welcome Green, with nothing saved, select all of sign 1's wording and press Backspace. Choose sign 2, click in its field, and press Ctrl+Z.
- Right answer: sign 2's field stays as it is, since nothing was done to it. At most, sign 1's wording comes back in sign 1's field.
- What it did: sign 2's field became PROHIBIT LENGTHY WORDS ON EVERY SIGN ADJACENT SIGNS MUST NEVER USE THE LETTER E, and the inspector lost the thread at ADJACENT. That's saved as sign 2's draft, and is there after a reload. Sign 1's field stays blank.
- It happens on a sign that's been solved too. What's on the boards doesn't change, so nothing is lost. The workshop didn't do it when another sign was chosen.
- Likewise, clear the field, press "Back to what's on the sign", and press Ctrl+Z in the field: it has the wording twice.

### For the owner to decide

Each of these was seen.

- **A list or range of letters that starts with A loses the A.** Punctuation doesn't count, so the A is taken for an article. NO A, E ON A RUBY BOARD is accepted on Tea Lawn's sign 2 as "no letter E", and opens the gates, though in English it bans two letters. In the workshop, NO WORDS STARTING WITH A-M ON BLUE SIGNS is read as "no words starting with M". NO B, E ON BLUE SIGNS is refused. Rule 7 doesn't list this.
- **In a narrow window, choosing a sign in the workshop's picture can scroll "Remove sign" under the finger.** At 768 by 1024, with six signs, tap the upper right of sign 6, and tap there again 600 ms later. The sign is removed, with no question. It was seen at 390 by 844 too, and not with the taps 100 to 300 ms apart. It's one more reason for "Remove sign" to ask.
- **A saved plan that can't be read is replaced by a blank one without a word,** as when its weather is changed to "rain". A saved park that can't be read does get a message. The plan's text stays in storage under another key, which the page never offers.
- **A park that can't be read doesn't keep its number.** With No. 1 of three cut short, it's listed as No. 4, and then as No. 3 once the real No. 3 is removed. README.md says that each park keeps its number.
- **A reload can land in another tab's park.** With Duck Pond in one tab, go to Moon Garden in a second, and reload the first. It shows Moon Garden. Nothing is lost.

### Tried, with nothing else found

- All eleven parks, solved with their passed wordings by tiles alone, starting from blank fields. Every word was on offer.
- Double presses in fifteen other places on the desk, in the list, in the workshop and in their questions, at three sizes of window. No second press changed what's saved.
- Words that are still being composed, as on a phone's keyboard, while another sign or an offer is pressed. Look-alike letters, soft hyphens, and the same wording twice.
- Seventeen odd addresses, such as broken escapes, tracking queries and links with something stuck on the end. The page opened at each. At an address whose path is `//`, the first press of "Workshop" only goes to `/`.
- A link that arrives while "Start over" or "Rename" is asking. The question closes, and isn't taken as a yes.
- Progress in three earlier saved layouts, and progress that a full storage refused while another tab was open.
- Pictures of all eleven on a phone, and of one in forced colors. 4,500 random clicks, keys, reloads and resizes, with no panic.
